.problem {
  display: block;
  width: 100%;
  height: auto;
  padding: 0.4rem 0.5rem;
  font-weight: 400;
  text-align: start;
  white-space: normal;
}

.success {
  margin-right: 0.5rem;
}
