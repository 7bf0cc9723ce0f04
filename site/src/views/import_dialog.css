textarea {
  height: 13rem;
  font-family: ui-monospace, monospace;
}

.choose {
  margin-right: auto;
}

.unread {
  color: var(--flaw);
  overflow-wrap: anywhere;
}
