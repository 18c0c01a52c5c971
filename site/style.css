@import "stet/look";

@palette { color: #17677a; gray: warm }

:root {
  --bad: light-dark(#c2281d, #ff8a7e);
  --good: light-dark(#1c7a45, #6fd39b);
}

body { background: light-dark(#f3f1ec, #141618); }
h2 { margin: 0 0 0.6rem; font-size: 0.95rem; }

/* A cargo's color, wherever it's named. */
.salt { --cargo: #cfd8e3; }
.gravel { --cargo: #a39a89; }
.ore { --cargo: #b25a3c; }
.coal { --cargo: #5a5b63; }
.sand { --cargo: #dcb877; }
.sulphur { --cargo: #e9d33f; }
.wood_chips { --cargo: #c58b4a; }

.swatch::before {
  content: "";
  display: inline-block;
  flex: none;
  width: 1.1em;
  height: 0.8em;
  margin-right: 0.45em;
  background: var(--cargo);
  clip-path: polygon(0 100%, 50% 0, 100% 100%);
}
