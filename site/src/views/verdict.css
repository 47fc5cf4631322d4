.verdict {
  display: flex;
  flex-wrap: wrap;
  align-items: center;
  gap: 0.75rem 1.5rem;
  padding: 1.1rem 1.4rem;
  border-radius: 14px;
  background: radial-gradient(40rem 14rem at 100% 130%, rgb(255 170 70 / 0.38), transparent), #232a47;
  color: #f6f1e7;
}

.answer { flex: 1 1 20rem; }
h2 { margin: 0; color: inherit; font-size: clamp(1.5rem, 2.4vw, 2.1rem); line-height: 1.15; }
em { color: var(--sun); font-style: normal; }
p { margin: 0.25rem 0 0; color: #cdd1e3; }

.go { border-color: transparent; background: var(--sun); color: #231a00; font-weight: 600; }
.go:disabled { visibility: hidden; }
.go:hover { background: #ffd56e; }

ul {
  display: grid;
  flex: 1 0 100%;
  grid-template-columns: repeat(auto-fit, minmax(min(19rem, 100%), 1fr));
  gap: 0.5rem 2rem;
  margin: 0;
  padding: 0.7rem 0 0;
  border-top: 1px solid rgb(255 255 255 / 0.16);
  list-style: none;
}

li { margin: 0; color: #cdd1e3; line-height: 1.4; overflow-wrap: anywhere; }
#cause, .misplaced { grid-column: 1 / -1; }
.misplaced { color: #ffb4a1; font-weight: 600; }
strong { display: block; color: #f6f1e7; }
.short strong { color: #ffb4a1; }
.met strong { color: #a9e5b5; }
.link { color: inherit; font: inherit; text-decoration: underline; text-underline-offset: 0.2em; }

@media print { .go { display: none; } }
