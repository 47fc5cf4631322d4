.seasons { display: flex; width: 100%; margin-block: 0.2rem; }
.seasons button { flex: auto; padding-inline: 0.3rem; font-size: 0.9rem; }

.labeled {
  display: grid;
  grid-template-columns: 6.9rem minmax(0, 1fr);
  align-items: center;
  gap: 0.5rem;
  min-height: 2rem;
  font-size: 0.9rem;
}

.span { grid-template-columns: 6.9rem minmax(0, 1fr) auto; }
#add-span { justify-self: start; }

output { font-weight: 600; }
