.windows {
  display: flex;
  flex-wrap: wrap;
  gap: 0.3rem;
  margin-block: 0.2rem;
  padding-top: 0.7rem;
  border-top: 1px solid var(--line);
}

.windows button { height: auto; max-width: 100%; }
.windows span { overflow-wrap: anywhere; text-align: start; white-space: normal; }
.windows [aria-pressed="true"] { background: var(--foreground); color: var(--background); }

.name { display: flex; gap: 0.4rem; }
.name input { flex: 1; min-width: 0; }
