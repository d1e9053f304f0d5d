@import "stet/look";
@import "./styles/board.css";
@import "./styles/panels.css";
@import "./styles/cards.css";
@import "./styles/forms.css";

@palette { color: #1f5c43; gray: warm }

:root {
  --font-heading: "Iowan Old Style", "Palatino Linotype", Palatino, Georgia, "Liberation Serif", serif;
  --paper: light-dark(#f6f0e3, #191714);
  --baize: #17402f;
  --brass: #e6c374;
  --ink: #35220f;
  --ivory: #fffaf0;
  --red: #b3261e;
  --blue: #1558b0;
  --plum: #6b3a8c;
}

html, body { background: var(--paper) }
h2 { font-family: var(--font-heading); letter-spacing: 0 }
main { display: grid; grid-template-columns: minmax(0, 1fr); gap: 1rem; max-width: 110rem; margin: auto; padding: 1rem 1.5rem 4rem }

/* The header is a painted pub sign. */
.sign {
  display: flex;
  flex-wrap: wrap;
  align-items: center;
  gap: 0.5rem 2.5rem;
  padding: 0.6rem 1.5rem;
  background: var(--baize);
  border-bottom: 4px double var(--brass);
}
.sign h1 { color: var(--brass); font-size: 1.5rem; line-height: 1.15; letter-spacing: 0.01em; overflow-wrap: anywhere }
.sign hgroup p { margin: 0; color: #cfe0d5; font-size: 0.8rem }
.sign [role="tablist"] { border: 0; box-shadow: none }
.sign [role="tab"] { color: #cfe0d5 }
.sign [role="tab"][aria-selected="true"] { color: white }
.tools { --gap: 0.25rem; margin-left: auto }
.tools > small { color: #cfe0d5 }
.tools > .brass { margin-inline: 0.4rem 0.8rem }

@media (width < 50rem) {
  main, .sign { padding-inline: 0.6rem }
  .sign { gap: 0.2rem 1rem }
}

@media print {
  html, body { background: none }
  main { padding: 0 }
  .sign, .toasts { display: none }
}
