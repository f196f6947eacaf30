@import "stet/look";

@palette { color: #17594a; gray: warm }

:root {
  --font-size: 15px;
  --font-heading: "Iowan Old Style", "Palatino Linotype", Palatino, Georgia, "Liberation Serif", serif;
  --paper: light-dark(#f5f2ea, #121413);
  --background: var(--card);
  --manila: light-dark(#f0e3c0, #2a2618);
  --baize: #11332c;
  --brass: #ecc878;
  --lift: 0 1px 2px rgb(40 30 10 / 0.06);
}

html, body { background: var(--paper); font-variant-numeric: tabular-nums; }
main { max-width: 100rem; margin: 0 auto; padding: 14px 20px 40px; }

h2 { font-family: var(--font-heading); font-size: 1.3rem; }

.panel h2 { margin: 0; }

.panel {
  padding: 14px 16px;
  background: var(--card);
  border: 1px solid var(--border);
  border-radius: 12px;
  box-shadow: var(--lift);
}

/* On a wide screen, the alerts are beside the rooms. */
.board { display: grid; grid-template-columns: minmax(0, 1fr); gap: 14px 20px; }
@media (min-width: 62rem) {
  .board {
    grid-template-columns: minmax(0, 1fr) clamp(20rem, 25vw, 23rem);
    grid-template-rows: auto 1fr;
    align-items: start;
  }

  .board > * { grid-column: 1; }
  .board > .alerts { grid-area: 1 / 2 / span 2; }
}

/* The bar along the top. */
.top-bar {
  position: sticky;
  top: 0;
  z-index: 10;
  display: flex;
  align-items: center;
  gap: 16px;
  min-height: 54px;
  padding: 0 20px;
  background: var(--baize);
  color: #f6f1e3;
}

.top-bar h1 {
  display: flex;
  align-items: center;
  gap: 10px;
  margin: 0;
  font-size: 1.3rem;
  white-space: nowrap;
}

.top-bar h1 svg { color: var(--brass); }
.top-bar [role="tablist"] { align-self: stretch; margin: 0 0 0 16px; border: 0; box-shadow: none; }
.top-bar [role="tab"] { height: auto; min-height: 44px; }
.top-bar .history { display: flex; margin-left: auto; }

.clock {
  margin: 0;
  font-size: 1.7rem;
  font-weight: 700;
  letter-spacing: 0.02em;
  color: var(--brass);
}

/* The bar under it, which says which day this is. */
.notice-bar {
  display: flex;
  flex-wrap: wrap;
  align-items: center;
  justify-content: space-between;
  gap: 6px 16px;
  padding: 6px 20px;
  background: var(--manila);
  font-size: 0.9rem;
}

.notice-bar.is-quiet { background: none; padding-bottom: 0; }
.notice-bar p { margin: 0; }
.notice-bar .row { --gap: 4px; }

/* Each lawyer has a color. Red and amber are kept for warnings, so red stands for nobody. */
[class*="team-"] {
  --tint: light-dark(oklch(0.94 0.035 var(--hue)), oklch(0.31 0.05 var(--hue)));
  --mark: light-dark(oklch(0.52 0.13 var(--hue)), oklch(0.76 0.11 var(--hue)));
  --on-mark: light-dark(#fff, #14110d);
}
.team-0 { --hue: 25; --mark: var(--destructive); }
.team-1 { --hue: 255; }
.team-2 { --hue: 175; }
.team-3 { --hue: 305; }
.team-4 { --hue: 125; }
.team-5 { --hue: 350; }
.team-6 { --hue: 215; }
.team-7 { --hue: 280; }

.who, .flag {
  display: inline-flex;
  align-items: center;
  gap: 4px;
  padding: 0 8px;
  border-radius: 99px;
  font-size: 0.8rem;
  font-weight: 600;
  line-height: 1.4rem;
  white-space: nowrap;
}

.who { background: var(--mark); color: var(--on-mark); }

.flag.clash {
  background: var(--warning-soft);
  color: var(--warning);
  box-shadow: inset 0 0 0 1px var(--warning-mark);
}

.flag.uncovered, .flag.barred, .flag.passed-over {
  background: var(--destructive-fill);
  color: var(--destructive-foreground);
}

.field-row { display: flex; align-items: center; gap: 8px; }
.field-row > input { flex: 1; min-width: 0; }

.case-link { font: inherit; text-align: start; }
.case-link:hover { text-decoration: underline; }

dialog.wide-dialog { width: min(100vw - 2rem, 46rem); max-width: none; }
dialog.side-sheet { width: min(100vw, 32rem); max-width: 100vw; }

.side-sheet > header {
  display: flex;
  flex-wrap: nowrap;
  align-items: start;
  justify-content: space-between;
  gap: 12px;
}

.side-sheet h2 { overflow-wrap: anywhere; }

@media (max-width: 40rem) {
  main { padding: 12px 12px 80px; }
  .toasts { --toasts-inset: auto 1rem 4rem auto; }
  .notice-bar { padding: 8px 12px; }
  .top-bar { gap: 8px; padding: 0 12px; }

  .top-bar [role="tablist"] {
    position: fixed;
    inset: auto 0 0;
    justify-content: space-around;
    margin: 0;
    padding-bottom: env(safe-area-inset-bottom);
    background: var(--baize);
  }

  .top-bar [role="tab"] { flex: 1; justify-content: center; min-height: 50px; }
}

@media print {
  .top-bar, .notice-bar { display: none; }
  html, body { background: none; }
}
