/* The layout on a large screen. site/phone.css changes it for a small one. */
.page {
  max-width: 74rem;
  margin: 0 auto;
  padding: 1.1rem 1.5rem 2rem;
}

.alert { margin-top: 0.8rem }
.damage { display: flex; align-items: center; justify-content: space-between; gap: 0.75rem }
.damage p { margin: 0 }

main {
  display: grid;
  grid-template-columns: minmax(0, 1fr) 25rem;
  align-items: start;
  gap: 1rem 2rem;
}

aside { display: grid; gap: 1rem; padding-top: 0.8rem }
.play { display: grid; gap: 0.6rem; padding-top: 0.8rem }

/* The map and its buttons fit the window's height, so that nobody has to scroll while playing.
   The 14rem is for the masthead, the keys and the tools. */
.play :global(#stage) {
  width: min(100%, max(22rem, 100dvh - 14rem));
  margin-inline: auto;
}
