.editor {
  background: var(--paper);
}

.editor:has(textarea:focus-visible) h2 {
  color: var(--primary-text);
}

.scroller {
  scroll-padding-block: 3rem;
}

.layers {
  position: relative;
  max-width: 46rem;
  min-height: 100%;
  margin: 0 auto;
}

/* The layers have to agree on everything that moves a letter. */
.layer {
  box-sizing: border-box;
  width: 100%;
  margin: 0;
  padding: 0.6rem 1.25rem 6rem;
  border: 0;
  color: transparent;
  font: 400 16px / 27px var(--font-sans);
  font-kerning: none;
  letter-spacing: 0;
  overflow-wrap: break-word;
  white-space: pre-wrap;
}

.ruler,
textarea.layer {
  position: absolute;
  inset: 0;
}

textarea.layer {
  height: 100%;
  max-height: none;
  overflow: hidden;
  border-radius: 0;
  outline: none;
  background: none;
  box-shadow: none;
  color: var(--foreground);
  caret-color: var(--primary-text);
  field-sizing: fixed;
  resize: none;
}

mark {
  padding: 2px 0;
  border-radius: 4px;
  background: color-mix(in srgb, var(--primary-text) 14%, transparent);
  color: transparent;
}

mark.unknown {
  background: color-mix(in srgb, var(--flaw) 14%, transparent);
  text-decoration: underline wavy 1px var(--flaw);
  text-decoration-skip-ink: none;
  text-underline-offset: 4px;
}

mark.visited {
  background: var(--marker);
}

.offer {
  display: grid;
  grid-template-columns: minmax(0, 1fr) auto;
  gap: 0 1rem;
  width: min(22rem, 80vw);
  padding: 0.15rem 0;
  line-height: 1.35;
}

.offer > span {
  grid-column: 1 / -1;
  overflow: hidden;
  font-family: var(--font-serif);
  text-overflow: ellipsis;
  white-space: nowrap;
}

.which-book {
  grid-column: 1 / -1;
  font-family: var(--font-serif);
}
