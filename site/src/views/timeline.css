.timeline { display: flex; flex-wrap: wrap; align-items: center; gap: 0.5rem 0.75rem; }
.timeline button { border-radius: 50%; }

.now { display: grid; flex: 0 0 13rem; min-width: 0; margin: 0; line-height: 1.3; }
.now strong { font-variant-numeric: tabular-nums; }

.now span {
  grid-area: 2 / 1;
  color: var(--muted-foreground);
  font-size: 0.9em;
  overflow-wrap: anywhere;
}

.now small { color: var(--muted-foreground); font-size: 0.9em; white-space: nowrap; }
.now .spacer { visibility: hidden; }

.strip { position: relative; flex: 1 1 16rem; margin-inline: 0.4rem; }
.strip svg { display: block; width: 100%; height: 1.4rem; border-radius: 4px; }
.strip rect { fill: var(--tone); shape-rendering: crispEdges; }

/* The slider lies over the strip, and sticks out by half a thumb so that the two line up. */
.time-slider {
  position: absolute;
  inset: -0.3rem -5px auto;
  width: calc(100% + 10px);
  max-width: none;
  height: 2rem;
  margin: 0;
  background: none;
  appearance: none;
  cursor: ew-resize;
}

.time-slider::-webkit-slider-runnable-track { height: 2rem; background: none; }
.time-slider::-moz-range-track { background: none; }
.time-slider::-moz-range-progress { background: none; }

.time-slider::-webkit-slider-thumb {
  width: 10px;
  height: 2rem;
  margin: 0;
  border: 2px solid #1b2238;
  border-radius: 5px;
  background: white;
  box-shadow: none;
  appearance: none;
}

.time-slider::-moz-range-thumb {
  box-sizing: border-box;
  width: 10px;
  height: 2rem;
  border: 2px solid #1b2238;
  border-radius: 5px;
  background: white;
}

.hours {
  display: flex;
  justify-content: space-between;
  margin: 0.25rem -1em 0;
  color: var(--muted-foreground);
  font-size: 0.75rem;
}

.hours span { width: 2em; text-align: center; }

@media print { .timeline button { display: none; } }
