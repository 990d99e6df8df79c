@import "stet/look";

@palette { color: #f0b654; gray: cool }

:root {
  --bedrock: #0e0c11;
  --panel: #16141c;
  --line: #2b2836;
  --sun: #f5c76e;
  --font-heading: "Iowan Old Style", "Palatino Linotype", Palatino, Georgia, serif;
}

body { background: var(--bedrock) }

.app {
  display: grid;
  grid-template: auto minmax(0, 1fr) / minmax(0, 1fr);
  height: 100dvh;
}

.app > header {
  display: flex;
  align-items: center;
  gap: 0.4rem;
  grid-column: 1 / -1;
  padding: 0.6rem 1.1rem;
  border-bottom: 1px solid var(--line);
  background: var(--panel);
}

h1 { margin: 0 auto 0 0; color: var(--sun); font-size: 1.4rem }
h1 span { color: var(--muted-foreground); font-size: 1rem; font-style: italic; font-weight: 400 }

.stage { position: relative }
canvas { position: absolute; width: 100%; height: 100% }
