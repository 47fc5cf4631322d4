.ladder { display: grid; grid-template-rows: auto minmax(13rem, 1fr) auto; gap: 0.7rem; }

.stepper { display: flex; align-items: center; justify-content: space-between; }
.stepper strong { font: 700 1.15rem var(--font-heading); }

.tower { position: relative; margin-left: 2rem; border-bottom: 3px solid var(--foreground); }

.floors {
  position: absolute;
  width: 100%;
  height: 100%;
  overflow: visible;
  background: var(--well);
  cursor: ns-resize;
  touch-action: pan-y;
}

.enough { fill: var(--sun); }
.short { fill: var(--dull); }
.wished, .current { fill: none; stroke: var(--foreground); vector-effect: non-scaling-stroke; }
.wished { stroke-dasharray: 4 3; }
.current { stroke-width: 2; }

.floor-number {
  position: absolute;
  right: calc(100% + 0.3rem);
  min-width: 1.6rem;
  border-radius: 4px;
  color: var(--muted-foreground);
  font-size: 0.75rem;
  line-height: 1.3;
  text-align: center;
  translate: 0 -50%;
}

.lowest { background: var(--sun); color: #231a00; font-weight: 700; }
.chosen { background: var(--foreground); color: var(--background); font-weight: 700; }

p { margin: 0; color: var(--muted-foreground); font-size: 0.8rem; line-height: 1.3; }

@media print { .stepper button { visibility: hidden; } }
