@import "stet/look";

@palette { color: #96293a; gray: warm }

:root {
  --font-serif: "Iowan Old Style", Charter, "Palatino Linotype", Georgia, "Liberation Serif", serif;
  --desk: light-dark(#efeae1, #161312);
  --paper: light-dark(#fffefb, #262220);
  --marker: light-dark(#ffdf6e, #6f5710);
  --flaw: light-dark(#a85400, #f2ad5c);
}

/* Each of the page's three parts is a column, with a heading above something that scrolls. */
.column > header {
  display: flex;
  flex: none;
  align-items: center;
  gap: 0.5rem;
  height: 3rem;
  padding: 0 0.75rem 0 1.25rem;
}

.column > header > h2 {
  margin: 0;
  font-size: 0.75rem;
  font-weight: 700;
  letter-spacing: 0.07em;
  text-transform: uppercase;
}

.column > header > small {
  flex: 1;
  color: var(--muted-foreground);
  white-space: nowrap;
}

.italic {
  font-style: italic;
}

.bold {
  font-weight: 700;
}

.key {
  color: var(--primary-text);
}

.toured {
  background: color-mix(in srgb, var(--marker) 35%, transparent);
}

.flaw {
  color: var(--flaw);
  text-decoration: underline wavy 1px;
  text-decoration-skip-ink: none;
  text-underline-offset: 3px;
}

@media screen {
  .app,
  .column {
    display: flex;
    flex-direction: column;
    height: 100%;
  }

  .app {
    height: 100dvh;
  }

  .app > main,
  .scroller {
    flex: 1;
    min-height: 0;
  }

  .scroller {
    position: relative;
    overflow-y: auto;
  }
}

.completions {
  max-height: min(17rem, var(--available-height));
}

.completions [aria-selected="true"] {
  background: color-mix(in srgb, var(--primary-text) 12%, transparent);
}
