dl {
  display: grid;
  grid-template-columns: auto 1fr;
  align-items: baseline;
  gap: 0.4rem 0.8rem;
  margin: 0;
}

dt,
dd {
  margin: 0;
}

code {
  color: var(--primary-text);
  white-space: nowrap;
}

p {
  margin: 0.7rem 0 0;
  font-size: 0.85em;
}
