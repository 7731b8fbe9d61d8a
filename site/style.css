@import "stet/look";
@import "./phone.css";

@palette { color: #1f5fbf }

/* Each view's own styles are beside it, in src/views, and phone.css lays them out for a phone. */
:root {
  --font-heading: "Iowan Old Style", "Palatino Linotype", Palatino, Georgia, "Liberation Serif", serif;
  --font-size: 15px;
  --radius: 10px;

  --paper: light-dark(#f6f0e2, #131c26);
  --sheet: light-dark(#fffcf4, #1c2834);
  --edge: light-dark(#ddd2b8, #354555);
  --ink: light-dark(#22303c, #ebe6d9);
  --faint-ink: light-dark(#5f6568, #a5b0b9);
  --rope: light-dark(#1f5fbf, #7db4ff);
  --good: light-dark(#25744a, #6fd19c);
  --bad: light-dark(#c3283c, #ff8790);
  --lamp: light-dark(#e9a41c, #f2bd4f);

  --secondary: light-dark(#efe8d6, #243140);
  --muted: light-dark(#efe8d6, #243140);
  --accent: light-dark(#efe8d6, #243140);

  /* A map's tints, from the meadows up to the snow. They're the same by night. */
  --land-1: #9cc98a;
  --land-2: #c5d98f;
  --land-3: #ecdf9c;
  --land-4: #eec588;
  --land-5: #dba680;
  --land-6: #c9b5ae;
  --land-7: #ffffff;
  --land-ink: #22303c;
}

html, body {
  background: var(--paper);
  color: var(--ink);
}

.card {
  border: 1px solid var(--edge);
  border-radius: 14px;
  background: var(--sheet);
  box-shadow: 0 10px 30px -14px #3d2f1052;
  color: var(--ink);
}

dialog { background: var(--sheet); color: var(--ink) }
.card h2, dialog h2 { margin: 0; font-family: var(--font-heading); font-size: 1.35rem }
.card p { margin: 0 }

@media (prefers-reduced-motion: reduce) {
  *, ::before, ::after { animation: none !important; transition: none !important }
}
