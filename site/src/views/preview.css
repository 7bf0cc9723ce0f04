.preview {
  position: relative;
  background: var(--desk);
}

.scroller {
  padding: 0.25rem 1.25rem 5rem;
}

.paper {
  max-width: 46rem;
  min-height: 100%;
  margin: 0 auto;
  padding: 2.5rem clamp(1.1rem, 7%, 4rem) 3rem;
  border-radius: 3px;
  background: var(--paper);
  box-shadow: 0 1px 2px #0002, 0 6px 24px #0001;
  font: 1.04rem / 1.6 var(--font-serif);
  overflow-wrap: anywhere;
}

.paper :is(h2, h3, h4) {
  margin: 1.3em 0 0.5em;
  font: 700 1.15em / 1.25 var(--font-serif);
  letter-spacing: 0;
}

.paper h2 {
  margin: 0 0 0.9em;
  font-size: 1.65em;
  text-align: center;
}

.paper h4 {
  font-size: 1em;
  font-style: italic;
}

.paper p {
  margin: 0 0 0.8em;
}

.paper blockquote {
  margin: 0 2em 0.8em;
  padding: 0;
  border: 0;
  color: inherit;
  font-size: 0.95em;
}

.block {
  scroll-margin: 3rem;
}

.blank {
  color: var(--muted-foreground);
  font-style: italic;
  text-align: center;
}

.citation {
  border-radius: 3px;
  color: var(--primary-text);
}

.citation.visited {
  background: var(--marker);
  box-shadow: 0 0 0 3px var(--marker);
  color: var(--foreground);
}

sup {
  font-size: 0.72em;
  padding: 0 0.1em;
  font-weight: 700;
  line-height: 0;
}

.notes {
  margin: 0 0 1.3em;
  padding: 0.6em 0 0 2.2em;
  background: linear-gradient(var(--input), var(--input)) 0 0 / 5rem 1px no-repeat;
  font-size: 0.85em;
  line-height: 1.4;
}

.notes li {
  margin: 0 0 0.2em;
}

.notes li::marker {
  color: var(--primary-text);
}
