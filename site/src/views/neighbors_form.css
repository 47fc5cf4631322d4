.neighbors { display: flex; flex-wrap: wrap; gap: 0.3rem; margin-bottom: 0.2rem; }
.neighbors button { height: auto; max-width: 100%; }
.neighbors span { overflow-wrap: anywhere; text-align: start; white-space: normal; }

.neighbors [data-tone]::before {
  flex: none;
  width: 0.7rem;
  height: 0.7rem;
  border-radius: 3px;
  background: var(--tone);
  content: "";
}

.neighbors [aria-pressed="true"] { background: var(--tone); color: white; }
.neighbors [aria-pressed="true"]::before { background: white; }
