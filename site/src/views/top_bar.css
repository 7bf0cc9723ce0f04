header {
  display: grid;
  grid-template-columns: 1fr auto 1fr;
  align-items: center;
  gap: 0.5rem 1rem;
  padding: 0.55rem 1rem;
  border-bottom: 1px solid var(--border);
}

h1 {
  margin: 0;
  font: italic 700 1.7rem / 1 var(--font-serif);
  color: var(--primary-text);
  white-space: nowrap;
}

h1 small {
  margin-left: 0.7rem;
  font: 400 0.82rem var(--font-sans);
  letter-spacing: 0;
  color: var(--muted-foreground);
}

.styles {
  display: grid;
  grid-template-columns: repeat(3, 1fr);
  padding: 3px;
  border-radius: 11px;
  background: var(--well);
}

.styles button {
  display: grid;
  gap: 0;
  justify-items: center;
  justify-content: center;
  padding: 0.3rem 1.4rem;
  border-radius: 8px;
  font-weight: 600;
  line-height: 1.3;
  white-space: nowrap;
  transition: background 0.15s, color 0.15s;
}

.styles small {
  font: 400 0.8rem var(--font-serif);
  color: inherit;
  opacity: 0.85;
}

.styles button[aria-pressed="true"] {
  background: var(--primary);
  color: var(--primary-foreground);
}

.actions {
  display: flex;
  justify-content: end;
  gap: 0.3rem;
}

@media (max-width: 1000px) {
  h1 small {
    display: none;
  }
}

@media (max-width: 760px) {
  header {
    grid-template-columns: 1fr auto;
  }

  .styles {
    grid-area: 2 / 1 / 3 / 3;
  }

  .styles button {
    padding-inline: 0.3rem;
  }
}
