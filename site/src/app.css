.page {
  max-width: 74rem;
  margin: 0 auto;
  padding: 1.1rem 1.5rem 2rem;
}

.alert { margin-top: 0.8rem }
.damage { display: flex; align-items: center; justify-content: space-between; gap: 0.75rem }
.damage p { margin: 0 }

main {
  display: grid;
  grid-template-columns: minmax(0, 1fr) 25rem;
  align-items: start;
  gap: 1rem 2rem;
}

aside { display: grid; gap: 1rem; padding-top: 0.8rem }
.play { display: grid; gap: 0.6rem; padding-top: 0.8rem }

/* The map and its buttons fit the window's height, so that nobody has to scroll while playing. */
.play :global(#stage) {
  width: min(100%, max(22rem, 100dvh - 14rem));
  margin-inline: auto;
}

/* In one column, whatever is said about a line stays near enough to the map to share its screen. */
@media (width < 56rem), (height < 30rem) {
  .page { padding: 0.8rem 0.6rem 2rem }

  main {
    grid-template-columns: minmax(0, 1fr);
    gap: 0.6rem;
    max-width: 38rem;
    margin-inline: auto;
    padding-top: 0.3rem;
  }

  aside, .play { display: contents }
  main :global(#stage) { order: -3 }
  main:has(:global(#hint)) :global(#report) { order: -2 }
  main :global(#hint) { order: -1 }
  main :global(.summit) { order: 1 }
  main :global(.guide), main :global(.side-view) { order: 2 }

  /* On a short screen, the map makes room for the tallest hints. */
  main:has(:global(.way), :global(.orders)) :global(#stage) {
    width: min(100%, max(16rem, 100svh - 18.5rem));
  }
}

/* On a phone on its side, that column goes beside the map, which stays put while it scrolls. */
@media (height < 30rem) and (orientation: landscape) {
  main {
    grid-template-columns: min(100svh - 1rem, 50%) minmax(0, 1fr);
    grid-template-rows: repeat(6, auto) 1fr;
    max-width: 52rem;
  }

  main .play :global(#stage) {
    position: sticky;
    top: 0.5rem;
    grid-row: 1 / -1;
    flex-direction: column-reverse; /* The notice of a failed save goes on top, level with the keys. */
    width: 100%;
  }
}
