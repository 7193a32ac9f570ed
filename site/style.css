@import "stet/look";

@palette { color: #1f5f6b; gray: warm }

:root {
  --font-size: 14px;
  --font-heading: "Iowan Old Style", "Palatino Linotype", Palatino, Georgia, serif;
  --spacing: 3.5px;
  --radius: 7px;

  --paper: light-dark(#f6f1e7, #171513);
  --floor: light-dark(#fffdf8, #211e1b);
  --grout: light-dark(#ebe4d6, #322d28);
  --wall: light-dark(#3b342c, #a79d8f);
  --steel: light-dark(#eef1f2, #394044);
  --steel-line: light-dark(#66737a, #9aa8af);
  --lit: light-dark(#00b4d8, #3fd4f2);
  --water: light-dark(#3d8fd1, #7fbdf0);
  --contact: light-dark(#9a5b00, #f0b25a);
  --supplier: light-dark(#5b3aa6, #c9b3ff);
}

html, body { background: var(--paper) }

/* Each powder and each product has one color, which the plan and the panels share. */
.shade-0 { --dust: light-dark(#c9a227, #d9b945) }
.shade-1 { --dust: light-dark(#e2622b, #f58a57) }
.shade-2 { --dust: light-dark(#8d5aa8, #bd8fd6) }
.shade-3 { --dust: light-dark(#7a5230, #c49a72) }
.shade-4 { --dust: light-dark(#6b9a1e, #a3cc5e) }
.shade-5 { --dust: light-dark(#d6408f, #f58bbd) }
.shade-6 { --dust: light-dark(#55504b, #c9c2ba) }
.shade-7 { --dust: light-dark(#b3202c, #ff6b6b) }

.lane-0 { --lane: light-dark(#8a5a2b, #d2a06c) }
.lane-1 { --lane: light-dark(#5f8a1f, #a3cc5e) }
.lane-2 { --lane: light-dark(#2563c9, #78a9ff) }
.lane-3 { --lane: light-dark(#c2417f, #f58bbd) }
.lane-4 { --lane: light-dark(#4b3f8f, #aca0f2) }
.lane-5 { --lane: light-dark(#0d8a76, #4fd1b9) }
.lane-6 { --lane: light-dark(#6b7378, #b4bfc9) }
.lane-7 { --lane: light-dark(#d92b1c, #ff5c52) }
.lane-8 { --lane: light-dark(#141414, #ffffff) }
.lane-9 { --lane: light-dark(#d97a00, #ffd21f) }
.lane-10 { --lane: light-dark(#1fa8e0, #19a7e0) }
.lane-11 { --lane: light-dark(#a62fd9, #d65cff) }

.swatch { flex: none; width: 10px; height: 10px; border-radius: 50%; background: var(--lane, var(--dust)) }

/* Twelve colors are hard to tell apart in thin lines, so the last five are also dashed. */
.lane-7, .lane-8, .lane-9, .lane-10, .lane-11 {
  --dashes: 11 4;
  & .swatch { height: 5px; border-radius: 0; mask: linear-gradient(90deg, #000 40%, transparent 0 60%, #000 0) }
}

.panel {
  display: grid;
  grid-template-columns: minmax(0, 1fr);
  gap: 9px;
  padding: 11px 14px 13px;
  border: 1px solid var(--grout);
  border-radius: 10px;
  background: var(--card);
  overflow-wrap: anywhere;
}

.panel :is(h2, h3, p, ul) { margin: 0 }
.panel h2 { font: 700 19px/1.2 var(--font-heading) }
.panel > header { display: flex; flex-wrap: wrap; align-items: center; gap: 6px 8px }
.panel h3 { color: var(--muted-foreground); font: 600 11px var(--font-sans); letter-spacing: 0.05em; text-transform: uppercase }

/* A panel's parts each have a heading beside them. */
.parts { display: grid; grid-template-columns: max-content minmax(0, 1fr); align-items: start; gap: 7px 14px }
.parts h3 { padding-top: 8px }

/* Signs, flags, tags and swatches are drawn with backgrounds, which a browser prints only if told to. */
@media print { :root { print-color-adjust: exact; --paper: white } }
