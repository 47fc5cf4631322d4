.skyline {
  --ink: color-mix(in oklab, #3a3328, white calc(var(--darkness) * var(--darkness) * 100%));
  display: block;
  width: 100%;
  border-radius: 8px;
  font-size: 16px;
  cursor: grab;
  touch-action: pan-y;
  user-select: none;
}

/* Everything solid dims as night falls, while the neighbors' windows light up. */
.face, .overhang, .own-wall {
  fill: color-mix(in oklab, var(--tone), #141a30 calc(var(--darkness) * 65%));
}

.roof { fill: color-mix(in oklab, var(--tone) 60%, white calc(40% - var(--darkness) * 40%)); }
.windows { fill: color-mix(in oklab, #ffffff38, #ffd98a calc(var(--darkness) * 60%)); }
.shade { fill: #101830; }
.overhang { opacity: 0.62; }
.overhang-edge { stroke: rgb(255 255 255 / 0.55); stroke-width: 1.5; }
.slat { stroke: rgb(20 26 48 / 0.2); stroke-width: 3; }
.overhang-name { fill: white; }
.wall-name { fill: var(--ink); text-anchor: middle; }

.month-lines, .hour-lines, .sunny-path, .shaded-path {
  fill: none;
  stroke: white;
  stroke-linejoin: round;
}

.month-lines { opacity: 0.42; }
.hour-lines { opacity: 0.42; stroke-dasharray: 2 4; }

.sunny-path {
  stroke: var(--sun);
  stroke-width: 7;
  filter: drop-shadow(0 1px 1px rgb(90 50 0 / 0.6));
}

.shaded-path { stroke-width: 2.5; stroke-dasharray: 5 5; }
.hour-dot { fill: white; }

.sun { fill: #fff6d0; stroke: var(--sun); stroke-width: 4; }
.sun.hidden-sun { fill: rgb(20 26 48 / 0.4); stroke: white; stroke-width: 2.5; }

.hour, .path-name {
  fill: white;
  stroke: rgb(20 30 55 / 0.6);
  stroke-width: 0.2em;
  stroke-linejoin: round;
  paint-order: stroke;
  text-anchor: middle;
}

.below { fill: var(--tone); stroke: white; stroke-width: 2; }
.hour { font-size: 0.9em; }
.path-name { font-size: 0.85em; font-style: italic; stroke-opacity: 0.6; }

.scales text { dominant-baseline: middle; }
.scales path { stroke: var(--ink); }
.altitude { fill: var(--ink); font-size: 0.85em; text-anchor: end; }
.sill { fill: #232940; }
.bearing { fill: #f3ecdc; font-weight: 600; text-anchor: middle; }

/* The lettering shrinks with the picture, so a small one gets larger letters and fewer of them. */
@container (max-width: 44rem) {
  .skyline { font-size: 20px; }
}

@container (max-width: 30rem) {
  .skyline { font-size: 28px; }
  .name { font-size: 32px; }
  .hour, .path-name, .wall-name { display: none; }
}

.viewpoint { display: grid; gap: 0.5rem; margin-bottom: 0.5rem; }

h3 {
  margin: 0;
  color: var(--muted-foreground);
  font: 600 0.9rem var(--font-sans);
  letter-spacing: 0;
  overflow-wrap: anywhere;
}
