.report {
  display: flex;
  flex: 0 1 auto;
  flex-direction: column;
  min-height: 0;
  max-height: 60%;
  margin: 0 0.75rem 0.5rem;
  border: 1px solid var(--flaw);
  border-radius: 8px;
  background: var(--paper);
}

header {
  display: flex;
  align-items: center;
  justify-content: space-between;
  padding: 0.5rem 0.5rem 0.25rem 0.75rem;
}

h3 {
  margin: 0;
  font-size: inherit;
}

.scroller {
  flex-basis: auto;
  padding: 0 0.75rem;
  overflow-wrap: anywhere;
}

p {
  margin: 0.25rem 0;
  color: var(--muted-foreground);
}

ul {
  margin: 0 0 0.25rem;
  padding: 0;
  list-style: none;
}

li {
  margin: 0;
  padding: 0.4rem 0;
  border-top: 1px solid var(--border);
}

cite {
  font-family: var(--font-serif);
}
