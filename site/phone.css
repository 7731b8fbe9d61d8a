/* The layout on a small screen, where a hint or a report has to share the screen with the map. That
   takes several views together, so their rules are here. Each goes through `.page`, which lets it
   outrank the view's own. */

/* A screen is small if it's too narrow for the cards to go beside the map, or too low. */
@media (width < 56rem), (height < 30rem) {
  :root { --is-small-screen: true } /* src/views/scrolling.stet reads this. */

  body .page { padding: 0.8rem 0.6rem 2rem }

  .page main {
    grid-template-columns: minmax(0, 1fr);
    gap: 0.6rem;
    max-width: 38rem;
    margin-inline: auto;
    padding-top: 0.3rem;

    /* The column's order, from the top. The keys and tools are at 0, as is all that isn't named. */
    --map-first: -3;
    --next-to-map: -2;
    --above-keys: -1;
    --below-tools: 1;
    --last: 2;
  }

  /* These boxes dissolve, so that what's in them can be put in that order. */
  .page aside, .page .play, .page .guide.reporting { display: contents }

  .page #stage { order: var(--map-first) }
  .page #hint { order: var(--above-keys) }
  .page .summit { order: var(--below-tools) }
  .page .guide, .page .side-view { order: var(--last) }

  /* A report's words follow the tools, unless a hint is open and would push them off the screen. */
  .page main:has(#hint) #report { order: var(--next-to-map) }

  /* On a short screen, the map makes room for the tallest hints, which show a way or some orders.
     At 360 pixels wide, one of those takes up to 17.5rem, and the rest is for the gap above it. */
  .page main:has(.way, .orders) #stage {
    --room-for-hint: 18.5rem;
    width: min(100%, max(16rem, 100svh - var(--room-for-hint)));
  }

  /* The guide's words come before its picture. A report's words and picture are two cards. */
  .page .guide { display: flex; flex-direction: column-reverse }
  .page .guide header { padding-right: 2rem }
  .page .reporting > div { overflow: hidden; border: 1px solid var(--edge); border-radius: 14px }
  .page #report { position: relative; gap: 0.3rem; padding: 0.6rem 0.9rem; background: var(--sheet) }

  /* Only a hint's words make room for its icons, so that a reason or six orders fit under the map. */
  .page .hint { position: relative; display: block; padding: 0.6rem 0.8rem }
  .page .hint .lamp { position: absolute }
  .page .hint .dismiss { position: absolute; top: 0.3rem; right: 0.2rem }
  .page .advice { justify-items: center; gap: 0.45rem }
  .page .advice > p { justify-self: start; margin-inline: 1.7rem }
  .page .listing { display: flex; align-items: end }
  .page .orders { gap: 2px }
  .page .orders span { width: 1.4rem; line-height: 1.3 }
  .page .way { max-width: 15.5rem }
  .page .steps { max-width: 19rem }
}

/* On a phone on its side, that column goes beside the map, which stays put while it scrolls. */
@media (height < 30rem) and (orientation: landscape) {
  .page main {
    /* The map can only span rows that are declared, so there's one for each thing that may be beside
       it: the keys, the tools, a hint, the summit's card, and a report's words and picture. A last
       row takes up any height that the map has over them, so that they stay together at the top. */
    --rows-beside-map: 6;
    grid-template-columns: min(100svh - 1rem, 50%) minmax(0, 1fr);
    grid-template-rows: repeat(var(--rows-beside-map), auto) 1fr;
    max-width: 52rem;
  }

  /* Naming `.play` lets this width outrank the one that makes room for a hint. */
  .page main .play #stage {
    position: sticky;
    top: 0.5rem;
    grid-row: 1 / -1;
    flex-direction: column-reverse; /* The notice of a failed save goes on top, level with the keys. */
    width: 100%;
  }
}
