main,
.panel {
  flex: 1;
  min-height: 0;
  margin: 0;
  padding: 0;
}

main {
  display: flex;
  flex-direction: column;
}

.tabbed :global([role="tablist"]) {
  flex: none;
  margin: 0;
}

.tabbed :global([role="tab"]) {
  flex: 1;
  justify-content: center;
}

.part {
  height: 100%;
}

.behind,
.tabbed :global(.panes-divider),
.tabbed :global(.pane):has(> .behind) {
  display: none;
}

/* The panes set their sizes inline. */
.tabbed :global(.pane) {
  flex: 1 1 0 !important;
  min-width: 0;
}
