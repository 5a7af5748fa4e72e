@import "stet/look";

@palette { color: #14665c; gray: warm }

:root {
  --font-size: 16px;
  --font-heading: "Iowan Old Style", "Palatino Linotype", Palatino, Georgia, "Liberation Serif", serif;
  --radius: 8px;

  --desk: light-dark(#f5f0e6, #151412);
  --paper: light-dark(#fffdf9, #201e1b);
  --ink: light-dark(#1d3a8f, #a9c1ff);
  --query: light-dark(#8a5200, #f2bd63);
  --query-paper: light-dark(#fff6df, #33291a);
  --query-edge: light-dark(#ecd08f, #5f4a22);
}

/* Each question has the same color wherever it appears. */
.on-first { --tone: light-dark(#b8492a, #f09372) }
.on-home { --tone: light-dark(#14796c, #5fcbb9) }
.on-work { --tone: light-dark(#6a4fb3, #b6a3f2) }

html, body { background: var(--desk) }
body { overflow-wrap: anywhere }
h1, h2, h3, p { margin: 0 }
h1, h2, h3 { font-family: var(--font-heading); font-weight: 600; letter-spacing: -0.01em }
h2 { font-size: 1.85rem }
h3, dialog h2 { font-size: 1.3rem }

code {
  padding: 0.1rem 0.4rem;
  color: var(--primary-text);
  background: color-mix(in srgb, var(--primary) 11%, transparent);
  border: 1px solid transparent;
  border-radius: 5px;
  font-size: 0.8rem;
  white-space: nowrap;
}

code.group { color: var(--query); background: none; border: 1px dashed currentColor }

[tabindex="-1"]:focus { outline: none }

/* The frame */

.masthead, main, .small-print { padding-inline: max(1rem, (100% - 70rem) / 2) }

.masthead {
  display: flex;
  flex-wrap: wrap;
  align-items: center;
  justify-content: space-between;
  column-gap: 2rem;
  background: var(--paper);
  border-top: 4px solid var(--primary);
  border-bottom: 1px solid var(--border);
}

.masthead .title {
  display: flex;
  align-items: center;
  gap: 0.6rem;
  padding-block: 0.9rem;
  font: 600 1.2rem var(--font-heading);
}

.masthead .title svg { color: var(--primary-text) }

.masthead [role="tablist"] { align-self: stretch; margin: 0; border: 0; box-shadow: none }
.masthead [role="tab"] { height: auto; min-height: 2.75rem }

@media (max-width: 30rem) {
  .masthead [role="tablist"] { flex: 1; justify-content: space-between; gap: 0 }
  .masthead [role="tab"] { margin: 0; padding-inline: 0; font-size: clamp(0.75rem, 3.9vw, 1rem) }
}

[role="tabpanel"] { margin: 0; padding: 0 }

main { padding-block: clamp(1rem, 3vw, 2rem) }

.small-print {
  padding-bottom: 2rem;
  color: var(--muted-foreground);
  font-size: 0.85rem;
  text-align: center;
}

/* A sheet of the form */

.sheets { display: grid; grid-template-columns: minmax(0, 1fr); gap: 1.25rem }

.sheet {
  display: grid;
  grid-template-columns: minmax(0, 1fr);
  align-content: start;
  gap: 1.25rem;
  padding: clamp(1rem, 3vw, 2rem);
  background: var(--paper);
  border: 1px solid var(--border);
  border-radius: 14px;
  box-shadow: 0 1px 2px #0000000a, 0 12px 32px -20px #3b2a0a40;
}

.sheet.nothing-yet { justify-items: center; padding-block: 4rem; text-align: center }
.sheet > footer { margin-top: 0.5rem }
.sheet button { max-width: 100% }
.sheet :is(header, footer) button { height: auto; white-space: normal }

.topic { color: var(--tone); font-weight: 600 }
