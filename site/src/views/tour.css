nav {
  position: absolute;
  inset: auto 0 1rem;
  display: flex;
  align-items: center;
  gap: 0.25rem;
  width: fit-content;
  max-width: calc(100% - 1rem);
  margin: 0 auto;
  padding: 0.4rem 0.4rem 0.4rem 1rem;
  border: 1px solid var(--border);
  border-radius: 12px;
  background: var(--popover);
  box-shadow: 0 6px 24px #0004;
}

p {
  margin: 0 0.5rem 0 0;
}

p span {
  margin-left: 0.3rem;
  color: var(--muted-foreground);
  white-space: nowrap;
}

button {
  flex: none;
}
