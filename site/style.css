@import "stet/look";

@palette { color: #1f4d3d; gray: warm }

/* Each view has its own sheet beside it. This one has what they share. */
:root {
  --font-sans: "Iowan Old Style", "Palatino Linotype", Palatino, Charter, Georgia, "Liberation Serif", serif;
  --font-heading: var(--font-sans);
  --font-typed: ui-monospace, "SF Mono", Menlo, Consolas, "Liberation Mono", monospace;
  --font-size: 1rem;
  /* On a large screen the whole desk grows, so that it can be read from further back. */
  font-size: clamp(100%, min(1.1vw, 2vh), 150%);
  --radius: 5px;

  --leather: #1b322b;
  --oxblood: #58211e;
  --brass: #dcbd78;
  --paper: #f9f2df;
  --paper-bright: #fffcf3;
  --paper-shade: #eadfc2;
  --rule: #d8caa6;
  --ink: #29231b;
  --faint-ink: #6c604a;
  --red-ink: #a32c22;
  --green-ink: #1d6045;
  --highlight: #fbe49a;
  --prosecution: #35609c;
  --defense: #98560c;

  --background: var(--paper);
  --card: var(--paper-bright);
  --popover: var(--paper-bright);
  --border: var(--rule);
  --primary-text: var(--green-ink);
  --secondary: var(--paper-shade);
  --accent: var(--rule);
}

body {
  background: radial-gradient(ellipse at 50% 20%, #2b4b40, var(--leather) 75%) fixed var(--leather);
  color: var(--ink);
}

:where(main, .masthead, .guide) :where(p, h1, h2, h3, h4) {
  margin: 0;
}

code,
kbd {
  font-family: var(--font-typed);
}

.paper {
  background: var(--paper);
  border-radius: 4px;
  box-shadow: 0 1px 2px #0007, 0 8px 20px #0004;
}

.caption {
  color: var(--faint-ink);
  font-size: 0.72rem;
  font-weight: 600;
  letter-spacing: 0.12em;
  text-transform: uppercase;
}

.override {
  color: var(--red-ink);
  font-style: italic;
  overflow-wrap: anywhere;
}

/* Each side has a color, which its engagements also have in the diary. */
.prosecution {
  color: var(--prosecution);
}

.defense {
  color: var(--defense);
}

button kbd {
  background: none;
  color: inherit;
  opacity: 0.85;
}

[role="option"][aria-selected="true"] {
  background: var(--highlight);
}

/* A phone has none of these keys. */
@media (width <= 40rem) {
  button kbd {
    display: none;
  }
}
