@import "stet/look";

@palette { color: #96293a; gray: warm }

:root {
  --font-serif: "Iowan Old Style", Charter, "Palatino Linotype", Georgia, "Liberation Serif", serif;
  --desk: light-dark(#efeae1, #0e0c0b);
  --well: light-dark(#efeae1, #322d2a);
  --paper: light-dark(#fffefb, #262220);
  --marker: light-dark(#ffdf6e, #6f5710);
  --flaw: light-dark(#a85400, #f2ad5c);
}

.app {
  display: flex;
  flex-direction: column;
  height: 100dvh;
}

/* Each of the page's three parts is a column, with a heading above something that scrolls. */
.column {
  display: flex;
  flex-direction: column;
  height: 100%;
}

.scroller {
  position: relative;
  flex: 1;
  min-height: 0;
  overflow-y: auto;
}

.column > header {
  display: flex;
  flex: none;
  align-items: center;
  gap: 0.5rem;
  height: 3rem;
  padding: 0 0.75rem 0 1.25rem;
}

.column > header > h2 {
  margin: 0;
  font-size: 0.75rem;
  font-weight: 700;
  letter-spacing: 0.07em;
  text-transform: uppercase;
}

.column > header > small {
  flex: 1;
  overflow: hidden;
  color: var(--muted-foreground);
  line-height: 2;
  text-overflow: ellipsis;
  white-space: nowrap;
}

.italic {
  font-style: italic;
}

.bold {
  font-weight: 700;
}

.key {
  color: var(--primary-text);
}

.toured {
  background: color-mix(in srgb, var(--marker) 35%, transparent);
}

.flaw {
  color: var(--flaw);
  text-decoration: underline wavy 1px;
  text-decoration-skip-ink: none;
  text-underline-offset: 3px;
}

.completions [aria-selected="true"] {
  background: color-mix(in srgb, var(--primary-text) 12%, transparent);
}

.help {
  --popover-width: 24rem;
}

/* A printout has only the paper. The panes set their sizes inline, so those have to be overridden. */
@media print {
  .app :not(.paper, .paper *, :has(.paper)),
  .paper :is(.hint, .times) {
    display: none !important;
  }

  .paper,
  :has(.paper) {
    display: block !important;
    height: auto !important;
    overflow: visible !important;
    padding: 0 !important;
    background: none !important;
    box-shadow: none !important;
  }

  .paper {
    --primary-text: black;
    --marker: transparent;
  }
}
