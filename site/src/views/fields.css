.day-field { display: flex; gap: 0.375rem; }
.day-field select { width: auto; min-width: 0; }

.name { display: flex; gap: 0.4rem; }
.name input { flex: 1; min-width: 0; }

.number-field {
  display: grid;
  grid-template-columns: 6.9rem minmax(0, 1fr) 5.9rem;
  align-items: center;
  gap: 0.15rem 0.5rem;
}

.number-field > span:first-child { font-size: 0.9rem; line-height: 1.15; }
.number-field .number-slider { width: 100%; min-width: 0; margin: 0; }
.number-field .input { gap: 0; padding-inline: 0.45rem; font-size: 0.85rem; white-space: nowrap; }
.number-field .input input { width: 100%; min-width: 0; padding-inline: 0; text-align: end; }
.number-field .input span { margin: 0; padding: 0; }
.number-field .input span:not(.degrees) { margin-left: 0.2rem; }
.number-field :global(small) { grid-column: 1 / -1; }
