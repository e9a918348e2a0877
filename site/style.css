@import "stet/look";

@palette { color: #f2b544; gray: warm }

:root {
  --font-heading: "Iowan Old Style", "Palatino Linotype", Palatino, Georgia, "Liberation Serif", serif;
  --font-size: 15px;
  --radius: 10px;
  --honey: #f2b544;
  --wax: #f7e7c3;
  --panel: #241b12;
  --hollow: #120d08;
}

html { scrollbar-gutter: stable }
html, body { background: #18120c }

h1, h2, h3 { margin: 0; color: var(--wax); font-family: var(--font-heading); font-weight: 600; letter-spacing: 0 }
h2 { font-size: 1.6rem }
h3 { font-size: 1.2rem }
p { margin: 0 }

.panel {
  display: flex;
  flex-direction: column;
  gap: 0.75rem;
  min-width: 0;
  padding: 1rem 1.25rem;
  border-radius: 16px;
  background: var(--panel);
}

.knock { display: grid; grid-template-columns: 8rem 1fr; align-items: center; gap: 0.9rem; min-height: 2.8rem; font-size: 0.85rem }
.knock button { height: auto; padding: 0.4rem; line-height: 1.2; text-align: start; white-space: normal }

/* Each hive has its paint, and each job its tint, wherever they appear. */
.alder { --paint: #6fa3ad }
.bramble { --paint: #cf7a62 }
.clover { --paint: #ecc463 }

.idling { --tint: #b296f5 }
.warming { --tint: #6f9df7 }
.nursing { --tint: #e9dcc0 }
.foraging { --tint: #96c96b }
.dancing { --tint: #ffe04f }
.piping { --tint: #ff9d42 }
.begging { --tint: #ff6b5e }
.fanning { --tint: #63dbe0 }
.rearing { --tint: #ff8fd0 }
.searching { --tint: #2fe0a0 }
.guarding { --tint: #9c9488 }

/* Toasts sit over the sky, where they cover no buttons. */
.toasts { --toasts-inset: 5rem auto auto max(1rem, 50% - 24rem) }

/* A high-contrast theme takes away backgrounds and the colors of text, but leaves an SVG's own. So words
   and icons go by the theme, and a picture keeps its colors on its own dark ground. */
@media (forced-colors: active) {
  svg { color: inherit !important }
  button:disabled { opacity: 1 !important; border-style: dashed }
  .danger { text-decoration: underline wavy }
  button.primary { border-width: 3px }
}
