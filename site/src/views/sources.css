.tools {
  display: flex;
  gap: 0.3rem;
  padding: 0.25rem 0.75rem 0.5rem;
}

.tools input {
  flex: 1;
  min-width: 0;
}

ul {
  margin: 0;
  padding: 0.2rem 0.5rem;
  list-style: none;
  outline: none;
}

p {
  padding: 1rem 1.25rem;
  text-align: center;
}

li {
  display: flex;
  align-items: start;
  margin: 0;
  border-radius: 8px;
}

li:hover {
  background: var(--well);
}

.summary {
  display: grid;
  flex: 1;
  grid-template-columns: minmax(0, 1fr);
  gap: 0.1rem;
  min-width: 0;
  padding: 0.5rem 0 0.5rem 0.75rem;
  background: none;
  line-height: 1.3;
  text-align: start;
  overflow-wrap: anywhere;
}

.title {
  overflow: hidden;
  font-family: var(--font-serif);
  text-overflow: ellipsis;
  white-space: nowrap;
}

/* This has its own line, since a long title is cut off. */
.which-book {
  font-family: var(--font-serif);
}

.summary small {
  display: flex;
  flex-wrap: wrap;
  gap: 0 0.6rem;
  color: var(--muted-foreground);
}

.cite {
  flex: none;
  margin: 0.3rem 0.2rem 0 0;
  color: var(--primary-text);
}
