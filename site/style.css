@import "stet/look";

@palette { color: #e8a200; gray: warm; buttons: ink }

:root {
  --radius: 10px;
  --machine: #f2b01e;
  --concrete: #56708c;
  --brick: #b2512f;
  --again: #6b5ca5;
  --rejects: #6f665c;
  --hazard: repeating-linear-gradient(135deg, var(--machine) 0 5px, #2b2722 5px 10px);
}

html, body { background: var(--sidebar); font-variant-numeric: tabular-nums }

/* The frame */

.top-bar {
  display: flex;
  flex-wrap: wrap;
  align-items: center;
  gap: 0.25rem 1.5rem;
  padding: 0.5rem max(1.25rem, (100% - 88rem) / 2);
  border-bottom: 1px solid var(--border);
  background: var(--card);
}

.top-bar h1 { display: flex; align-items: center; gap: 0.6rem; margin: 0; font-size: 1.05rem }

.top-bar h1 svg {
  box-sizing: content-box;
  padding: 0.4rem;
  border-radius: 7px;
  background: var(--machine);
  color: #2b2722;
}

.tab-panel {
  display: grid;
  grid-template-columns: minmax(0, 1fr);
  gap: 0.75rem;
  max-width: 90.5rem;
  margin: 0 auto;
  padding: 0.75rem 1.25rem 3rem;
}

.tools { display: flex; align-items: center; gap: 0.15rem; margin-inline-start: auto }
.overview { display: grid; grid-template-columns: minmax(0, 1fr) auto; gap: 0.75rem }

@media (width < 64rem) {
  .overview { grid-template-columns: minmax(0, 1fr) }
}

/* Lists and their forms */

.panel {
  --row-background: var(--card);
  display: grid;
  grid-template-columns: minmax(0, 1fr);
  align-content: start;
  gap: 0.9rem;
  padding: 1.1rem 1.25rem 1.25rem;
  border: 1px solid var(--border);
  border-radius: var(--radius);
  background: var(--card);
}

.panel > header { display: flex; flex-wrap: wrap; align-items: start; justify-content: space-between; gap: 0.5rem 1rem }
.panel hgroup { flex: 1 1 14rem }
.panel h2 { margin: 0; font-size: 1.1rem }
.panel hgroup p { margin: 0.15rem 0 0; color: var(--muted-foreground); font-size: 0.88rem }

.side-by-side { display: grid; grid-template-columns: repeat(auto-fit, minmax(min(36rem, 100%), 1fr)); align-items: start; gap: 0.75rem }
.side-by-side.level { grid-template-columns: minmax(0, 1fr); align-items: stretch }

@media (width >= 76rem) {
  .side-by-side.level { grid-template-columns: minmax(0, 3fr) minmax(0, 5fr) }
}

.row-buttons { display: flex; justify-content: end }
dialog.wide-form { width: 38rem }
.pair { display: grid; grid-template-columns: repeat(2, minmax(0, 1fr)); align-items: start; gap: 1rem }

/* Stone. Whatever names a product gets its color as --stone. */

[data-grade="fines"] { --clean: #b4cfe3; --mixed: #f2c9a8 }
[data-grade="small"] { --clean: #84add0; --mixed: #e8a173 }
[data-grade="medium"] { --clean: #5a88b5; --mixed: #d2744a }
[data-grade="coarse"] { --clean: #3f6490; --mixed: #a84c2d }
[data-quality="clean"] { --stone: var(--clean) }
[data-quality="mixed"] { --stone: var(--mixed) }

[data-feed="concrete"] { --stone: var(--concrete) }
[data-feed="brick"] { --stone: var(--brick) }
[data-feed="coarse"] { --stone: var(--again) }

.product { white-space: nowrap }

.swatch {
  display: inline-block;
  width: 0.75em;
  height: 0.75em;
  margin-inline-end: 0.35em;
  border-radius: 2px;
  background: var(--stone);
}

.swatch.either { background: linear-gradient(135deg, var(--clean) 50%, var(--mixed) 50%) }

/* A bar of parts side by side, each as wide as its share. */
.stacked { display: flex; gap: 1px; height: 1.6rem; overflow: hidden; border-radius: 4px }
.stacked.yield { min-width: 13rem }

.stacked > span {
  display: grid;
  flex-basis: 0;
  place-content: center;
  container-type: inline-size;
  background: var(--stone);
  color: white;
  font-size: 0.75rem;
  font-weight: 600;
  white-space: nowrap;
}

.stacked > :is([data-grade="fines"], [data-grade="small"]) { color: #2b2722 }
.rejects { --stone: var(--rejects) }

@container (width < 0.9rem) { .stacked span span { display: none } }

.screens {
  display: inline-grid;
  flex: none;
  place-content: center;
  width: 1.3rem;
  height: 1.3rem;
  border-radius: 4px;
  background: var(--screens);
  color: #2b2722;
  font-size: 0.75rem;
  font-weight: 700;
}

[data-screens="a"] { --screens: #f7cf6b }
[data-screens="b"] { --screens: #8fd6bd }
[data-screens="c"] { --screens: #e9b3dc }
[data-screens="d"] { --screens: #c3dd85 }
[data-screens="e"] { --screens: #bdb8f2 }
[data-screens="f"] { --screens: #d6d0c7 }

/* Phones and paper */

@media (width < 48rem) {
  .top-bar { column-gap: 0.5rem; padding: 0.5rem 0.75rem 0 }
  .top-bar h1 { font-size: 0.95rem }
  .top-bar [role="tablist"] { order: 1; width: 100%; border: 0 }
  .tab-panel { padding-inline: 0.75rem }
  .panel { padding-inline: 0.9rem }
  .stacked.yield { min-width: 9rem }
}

@media print {
  html, body { background: none; print-color-adjust: exact }
  .top-bar [role="tablist"], .tools { display: none }
  .panel { padding: 0; border: 0 }
}
