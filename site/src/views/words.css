.fix {
  display: inline;
  width: auto;
  min-height: 0;
  padding: 0;
  font: inherit;
  cursor: pointer;
}
