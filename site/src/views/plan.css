.plan {
  display: block;
  width: 100%;
  border-radius: 8px;
  font-size: 10.5px;
  touch-action: none;
  user-select: none;
}

.ground { fill: #f5e9c8; transition: fill 0.2s; }
.ground.night { fill: #b3b6c4; }
.shadows { fill: #2b3558; opacity: 0.24; }

.wall-line { stroke: #6f6657; stroke-dasharray: 2 3; opacity: 0.6; }
.own-building { fill: #cfc6b6; stroke: #6f6657; }
.footprint { fill: var(--tone); cursor: grab; }
.selected { stroke: #1b2238; stroke-width: 2.5; }

.sun-ray { stroke: #f0a000; stroke-width: 2.5; pointer-events: none; }
.sun-ray.blocked { stroke-width: 1.5; stroke-dasharray: 4 4; }

.arrow { fill: #232a47; cursor: grab; }
.arrow text { fill: white; font-weight: 700; text-anchor: middle; dominant-baseline: central; }
.chosen circle { fill: white; stroke: #232a47; stroke-width: 2; }
.chosen text { fill: #232a47; }
.shaft { fill: none; stroke: #232a47; stroke-width: 2; }
.head { fill: none; stroke: white; stroke-width: 2; stroke-linecap: round; pointer-events: none; }
.pane { fill: #56618a; stroke: #232a47; }
.pane.lit { fill: var(--sun); }

text { pointer-events: none; }

.label { cursor: grab; }

.mark { fill: none; stroke: #453e33; stroke-width: 1.2; }
.note { fill: #453e33; }
.tip { text-anchor: end; }

@media print { .tip { display: none; } }
