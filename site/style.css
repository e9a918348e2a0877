@import "stet/look";

@palette { color: #f2b544; gray: warm }

:root {
  --font-heading: "Iowan Old Style", "Palatino Linotype", Palatino, Georgia, "Liberation Serif", serif;
  --radius: 10px;
  --honey: #f2b544;
  --wax: #f7e7c3;
  --panel: #241b12;
  --hollow: #120d08;
}

body { background: #18120c }

h1, h2, h3 { margin: 0; color: var(--wax); font-weight: 600; letter-spacing: 0 }
h2 { font-size: 1.6rem }
h3 { font-size: 1.2rem }
p { margin: 0 }

.panel {
  display: flex;
  flex-direction: column;
  gap: 0.75rem;
  min-width: 0;
  padding: 1rem 1.25rem;
  border-radius: 16px;
  background: var(--panel);
}
