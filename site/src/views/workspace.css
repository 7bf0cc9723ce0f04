main,
.panel {
  flex: 1;
  min-height: 0;
  margin: 0;
  padding: 0;
}

.tabbed {
  display: flex;
  flex-direction: column;
}

.tabbed :global([role="tablist"]) {
  flex: none;
  margin: 0;
}

.tabbed :global([role="tab"]) {
  flex: 1;
  justify-content: center;
}

.part {
  height: 100%;
}

.behind {
  display: none;
}
