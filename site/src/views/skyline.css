.skyline { display: block; width: 100%; font-size: 15px; user-select: none; }
.ground { fill: #8d9a8c; }
.face, .overhang, .own-wall { fill: var(--tone); }
.roof { fill: color-mix(in oklab, var(--tone), white 35%); }
.windows { fill: white; opacity: 0.22; }
.shade { fill: #101830; }

.name {
  fill: white;
  stroke: rgb(20 30 55 / 0.65);
  stroke-width: 3.5px;
  stroke-linejoin: round;
  paint-order: stroke;
  font-weight: 600;
  text-anchor: middle;
}

.scales text { dominant-baseline: middle; }
.scales path { stroke: #5a5142; }
.altitude { fill: #4a4236; font-size: 0.9em; text-anchor: end; }
.sill { fill: #2a2f42; }
.bearing { fill: #f3ecdc; font-weight: 600; text-anchor: middle; }
