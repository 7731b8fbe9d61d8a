.sky {
  overflow: hidden;
  border-radius: 18px;
  background:
    radial-gradient(circle at 17% 15%, light-dark(#fffbe6, #e8ecf5) 4%, #fff8dc55 4.3%, transparent 20%),
    linear-gradient(light-dark(#8fc1e6, #14233f), light-dark(#d5e7ee, #343f68) 45%, light-dark(#fbe5bd, #7a6280));
  animation: dawn 0.9s ease-out;
}

@keyframes dawn {
  from { opacity: 0 }
}

.viewing { display: flex; align-items: center; justify-content: center; gap: 0.6rem }
.viewing .segmented { margin-right: 0.6rem }
.viewing input { flex: 0 1 14rem; min-width: 0 }

.summit { display: grid; gap: 0.6rem; padding: 1rem 1.1rem; border-color: var(--good) }
h2 { display: flex; align-items: center; gap: 0.5rem; color: var(--good) }
