.window-buttons { display: flex; flex-wrap: wrap; gap: 0.3rem; }
button { height: auto; max-width: 100%; }
span { overflow-wrap: anywhere; text-align: start; white-space: normal; }
button[aria-pressed="true"] { background: var(--foreground); color: var(--background); }

@media print { .window-buttons { display: none; } }
