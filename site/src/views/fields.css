.day-field { display: flex; gap: 0.375rem; }
.day-field select { width: auto; min-width: 0; }
