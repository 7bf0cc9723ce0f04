.source-dialog {
  width: min(38rem, 100vw - 1rem);
}

form {
  display: flex;
  flex-flow: row wrap;
  gap: 0.8rem 0.6rem;
}

form > * {
  flex: 1 1 100%;
  min-width: 0;
  margin: 0;
}

form > .short {
  flex-basis: 6rem;
}

.short {
  align-content: end;
}

.more {
  justify-content: start;
  text-align: start;
  white-space: normal;
}

header {
  display: flex;
  flex-wrap: wrap;
  align-items: center;
  justify-content: space-between;
  gap: 0.6rem;
}

h2 {
  margin: 0;
}

input {
  width: 100%;
  min-width: 0;
}

span > small {
  color: var(--muted-foreground);
  font-weight: 400;
}

.names {
  display: grid;
  gap: 0.4rem;
  outline: none;
}

.names > span {
  font-weight: 500;
}

.names > button {
  justify-self: start;
}

.name {
  display: flex;
  gap: 0.6rem;
}

footer {
  flex-wrap: wrap;
}

footer .alert {
  flex-basis: 100%;
}

.delete {
  margin-right: auto;
}
