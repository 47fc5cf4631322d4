.page { max-width: 96rem; margin-inline: auto; padding: 0 1.25rem 2rem; }

.masthead { display: flex; align-items: center; justify-content: space-between; gap: 1rem; padding-block: 0.75rem; }
h1 { display: flex; align-items: center; gap: 0.5rem; margin: 0; font-size: 1.3rem; }
h1 :global(svg) { color: #e29a0b; }

main { display: grid; grid-template-columns: minmax(0, 1fr); gap: 1rem; }

.window { display: grid; gap: 0.9rem; align-content: start; }
.window > :global(svg) { border-radius: 8px; }

.outlook { display: grid; grid-template-columns: minmax(0, 1fr) 10.5rem; gap: 1.1rem; }

/* On a wide screen the fields stay beside whatever result is being looked at. */
@media screen and (min-width: 66rem) {
  main { grid-template-columns: 23.5rem minmax(0, 1fr); }
  main > :global(section) { grid-column: 2; }

  aside {
    position: sticky;
    top: 0.75rem;
    grid-area: 1 / 1 / span 5;
    align-self: start;
    max-height: calc(100dvh - 1.5rem);
    overflow-y: auto;
  }
}
