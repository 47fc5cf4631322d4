.page { max-width: 96rem; margin-inline: auto; padding: 0 1.25rem 2rem; }

.masthead { display: flex; align-items: center; gap: 0 1.25rem; padding-block: 0.6rem; }
.masthead p { display: none; margin: 0; color: var(--muted-foreground); }
h1 { display: flex; align-items: center; gap: 0.5rem; margin: 0; font-size: 1.35rem; }
h1 :global(svg) { color: #e29a0b; }
.tools { display: flex; margin-left: auto; }
.alert { margin: 0 0 1rem; }

main { display: grid; grid-template-columns: minmax(0, 1fr); gap: 1rem; }

.outlook { display: grid; grid-template-columns: minmax(0, 1fr) 10.5rem; gap: 1.1rem; }

.window {
  display: grid;
  grid-template-columns: minmax(0, 1fr);
  gap: 0.9rem;
  align-content: start;
  container-type: inline-size;
}

aside {
  display: grid;
  grid-template-columns: repeat(auto-fit, minmax(min(19rem, 100%), 1fr));
  align-items: start;
  gap: 0.5rem 1.5rem;
}

/* On a wide screen the fields stay beside whatever result is being looked at. */
@media screen and (min-width: 66rem) {
  main { grid-template-columns: 23.5rem minmax(0, 1fr); }
  main > :global(section) { grid-column: 2; }

  aside {
    position: sticky;
    top: 0.75rem;
    grid-area: 1 / 1 / span 7;
    align-self: start;
    max-height: calc(100dvh - 1.5rem);
    overflow-y: auto;

    /* A press on the plan can open a shorter form, and the plan mustn't grow under the drag. */
    scrollbar-gutter: stable;
  }
}

/* If there's room below it, the plan stays put while its key and the fields scroll under it. */
@media screen and (min-width: 66rem) and (min-height: 28rem) {
  aside { display: block; scroll-padding-top: 18rem; }
  aside > :global(:first-child) { display: contents; }
  aside > :global(:last-child) { margin-top: 0.5rem; }

  aside :global(.plan) {
    position: sticky;
    top: 0;
    z-index: 1;
    box-shadow: 0 -0.75rem 0 1.1rem var(--panel);
  }
}

@media screen and (min-width: 76rem) {
  .masthead p { display: block; }
}

@media screen and (max-width: 40rem) {
  .page { padding-inline: 0.5rem; }
  .masthead { gap: 0; }
  h1 { font-size: 1.1rem; }
  .tools button { padding-inline: 0.6rem; }
  .outlook { grid-template-columns: minmax(0, 1fr); }
}

@media print {
  .page { padding: 0; print-color-adjust: exact; }
  .tools, aside { display: none; }
  main > :global(section) { break-inside: avoid; }
}
