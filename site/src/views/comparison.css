header p { margin: 0; }

#windows :global(tr) { --row-background: var(--panel); }
#windows :global(tbody tr:last-child td) { font-weight: 700; }
.window-name { overflow-wrap: anywhere; white-space: normal; }
.times { font-variant-numeric: tabular-nums; white-space: normal; }
.times span { white-space: nowrap; }
