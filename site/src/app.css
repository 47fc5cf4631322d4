.page { max-width: 96rem; margin-inline: auto; padding: 0 1.25rem 2rem; }

.masthead { display: flex; align-items: center; justify-content: space-between; gap: 1rem; padding-block: 0.75rem; }
h1 { display: flex; align-items: center; gap: 0.5rem; margin: 0; font-size: 1.3rem; }
h1 :global(svg) { color: #e29a0b; }

main { display: grid; grid-template-columns: minmax(0, 1fr); gap: 1rem; }

.window { display: grid; gap: 0.9rem; align-content: start; }
.window > :global(svg) { border-radius: 8px; }

.outlook { display: grid; grid-template-columns: minmax(0, 1fr) 10.5rem; gap: 1.1rem; }
