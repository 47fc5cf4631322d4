#year { --axis: 2.75rem; }
header p { margin: 0; }

h3 {
  margin: 1rem 0 0.6rem var(--axis);
  color: var(--muted-foreground);
  font: 600 0.9rem var(--font-sans);
  letter-spacing: 0;
}

.legend {
  display: flex;
  flex-wrap: wrap;
  gap: 0.25rem 1.1rem;
  margin: 0 0 0.75rem var(--axis);
  padding: 0;
  font-size: 0.85rem;
}

.legend li { display: flex; align-items: center; gap: 0.4rem; margin: 0; overflow-wrap: anywhere; }

.legend li::before {
  flex: none;
  box-sizing: border-box;
  width: 0.85rem;
  height: 0.85rem;
  border-radius: 3px;
  background: var(--tone);
  content: "";
}

.legend .wish-key::before { border: 1.5px dashed var(--foreground); background: none; }

.plot { position: relative; height: 7.5rem; margin-left: var(--axis); }
.plot.tall { height: 21rem; }

.chart {
  display: block;
  width: 100%;
  height: 100%;
  border-radius: 6px;
  cursor: crosshair;
  touch-action: pan-y;
}

.chart * { vector-effect: non-scaling-stroke; }

.tick, .months { color: var(--muted-foreground); font-size: 0.75rem; user-select: none; }
.tick { position: absolute; right: calc(100% + 0.4rem); white-space: nowrap; translate: 0 -50%; }
.months { display: flex; margin: 0.3rem 0 0 var(--axis); }
.months span { flex-basis: 0; min-width: 0; text-align: center; }

.shading { background: var(--tone); }
.region { fill: var(--tone); shape-rendering: crispEdges; }
.rule { stroke: rgb(255 255 255 / 0.2); }
.wished-hours { fill: none; stroke: white; stroke-width: 2; stroke-dasharray: 6 4; }
.cursor { stroke: white; stroke-width: 1.5; }
.dot, .dot-edge { stroke-linecap: round; }
.dot { stroke: white; stroke-width: 10; }
.dot-edge { stroke: #1b2238; stroke-width: 14; }

.daylight { fill: var(--well); }
.sunlight { fill: var(--sun); }
.grid { stroke: var(--foreground); opacity: 0.1; }
.daily .cursor, .wished-amount { stroke: var(--foreground); }
.wished-amount { stroke-width: 1.5; stroke-dasharray: 6 4; }
