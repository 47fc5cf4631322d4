.pointer { stroke: #1b2238; stroke-width: 0.1em; pointer-events: none; }
.pointer-end { fill: white; stroke: #1b2238; stroke-width: 0.1em; pointer-events: none; }

.tag rect { fill: white; stroke: var(--tone); stroke-width: 0.16em; }
.tag text { fill: #1b2238; font-weight: 700; text-anchor: middle; dominant-baseline: central; }

.key {
  display: flex;
  flex-wrap: wrap;
  gap: 0.25rem 0.9rem;
  margin: 0.5rem 0 0;
  padding: 0;
  font-size: 0.85rem;
  line-height: 1.25;
  list-style: none;
}

.key li { display: flex; align-items: baseline; gap: 0.35rem; margin: 0; overflow-wrap: anywhere; }

.key b {
  flex: none;
  min-width: 1.6em;
  border: 2px solid var(--tone);
  border-radius: 0.35em;
  background: white;
  color: #1b2238;
  text-align: center;
}

b.letter {
  flex: none;
  min-width: 1.6em;
  border: 1px solid white;
  border-radius: 1em;
  background: #232a47;
  color: white;
  line-height: calc(1.6em - 2px);
  text-align: center;
}
