h3 {
  margin: 1.8em 0 0.6em;
  font: 700 1.15em / 1.25 var(--font-serif);
  letter-spacing: 0;
  text-align: center;
}

ul {
  margin: 0 -0.5rem;
  padding: 0;
  list-style: none;
  font-size: 0.94em;
  line-height: 1.45;
}

li {
  display: flex;
  align-items: baseline;
  gap: 0.4rem;
  margin: 0;
  padding: 0.3rem 0.5rem;
  border-radius: 5px;
}

.entry-number {
  flex: none;
  min-width: 1.8em;
  color: var(--primary-text);
}

.reference {
  flex: 1;
}

ul:not(.numbered) .reference {
  padding-left: 1.6em;
  text-indent: -1.6em;
}

li:hover {
  background: color-mix(in srgb, var(--marker) 25%, transparent);
  cursor: pointer;
}

.hint {
  display: block;
  margin: -0.4em 0 0.8em;
  text-align: center;
}

.hint,
.times {
  color: var(--muted-foreground);
  font: 0.78rem var(--font-sans);
}

.times {
  flex: none;
  width: auto;
  min-height: 0;
  padding: 0.15rem 0.45rem;
  border-radius: 1rem;
  background: var(--well);
}
