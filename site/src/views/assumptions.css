ul {
  display: grid;
  grid-template-columns: repeat(auto-fit, minmax(min(21rem, 100%), 1fr));
  gap: 0.75rem 1.5rem;
  margin: 0;
  padding: 0;
  list-style: none;
}

li { margin: 0; color: var(--muted-foreground); font-size: 0.9rem; }
strong { display: block; color: var(--foreground); }

.measurements { margin-top: 1rem; font-size: 0.9rem; }
.measurements p { margin: 0; overflow-wrap: anywhere; }
@media screen { .measurements { display: none; } }
