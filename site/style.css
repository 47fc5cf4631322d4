@import "stet/look";

@palette { color: #d98a06; gray: neutral; buttons: ink }

:root {
  --font-heading: "Iowan Old Style", "Palatino Linotype", Palatino, Georgia, "Liberation Serif", serif;
  --font-size: 15px;
  --sun: #ffc53d;
  --page: #f6f1e7;
  --panel: #fffdf9;
  --well: #f1ebdf;
  --line: #e6ddcc;
  --dull: #bdb5a6;
  --night: #1b2238;
}

@media screen and (prefers-color-scheme: dark) {
  :root {
    --page: #14161f;
    --panel: #1f2231;
    --well: #2f3449;
    --line: #31364a;
    --dull: #5d6175;
    --night: #0b0e1b;
  }
}

h2 { font-family: var(--font-heading); font-weight: 700; letter-spacing: -0.01em; }

/* Each kind of light has one color, in every picture and list. Only the sun's is bright. */
[data-tone="sunny"] { --tone: var(--sun); }
[data-tone="night"] { --tone: var(--night); }
[data-tone="wall"] { --tone: #cfc6b6; }
[data-tone="balcony"] { --tone: #8f8478; }
[data-tone="building-0"] { --tone: #4a6d9e; }
[data-tone="building-1"] { --tone: #a8604f; }
[data-tone="building-2"] { --tone: #4d8a83; }
[data-tone="building-3"] { --tone: #7e6ba3; }
[data-tone="building-4"] { --tone: #74874a; }
[data-tone="building-5"] { --tone: #a85f85; }
[data-tone="building-6"] { --tone: #5b9bbd; }
[data-tone="building-7"] { --tone: #6b4f3f; }
[data-tone="building-8"] { --tone: #38594a; }
[data-tone="building-9"] { --tone: #565a6b; }

body { background: var(--page); }

.panel {
  --background: var(--panel);
  min-width: 0;
  padding: 1.1rem;
  border: 1px solid var(--line);
  border-radius: 14px;
  background: var(--panel);
}

.panel > header {
  display: flex;
  flex-wrap: wrap;
  align-items: center;
  justify-content: space-between;
  gap: 0.6rem 1rem;
  margin-bottom: 1rem;
}

.panel h2 { margin: 0; font-size: 1.4rem; }

.fields { display: grid; gap: 0.45rem; }
.hint { margin: 0.2rem 0 0; color: var(--muted-foreground); font-size: 0.8rem; line-height: 1.35; }
.hint.danger { color: var(--destructive); }
.fields label { font-size: 0.9rem; }
.toast, .hint { overflow-wrap: anywhere; }
[role="tabpanel"] > .fields { margin-top: 0.75rem; }

@media screen and (max-width: 40rem) {
  .panel { padding: 0.75rem; }
  .panel h2 { font-size: 1.25rem; }
}
