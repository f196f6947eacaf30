.lanes {
  --name-width: 10rem;
  padding: 8px 12px 6px;
  background: var(--card);
  border: 1px solid var(--border);
  border-radius: 12px;
  box-shadow: var(--lift);
}

header { display: flex; flex-wrap: wrap; align-items: center; gap: 4px 16px; }
h2 { margin: 0 auto 0 0; }

.legend {
  display: flex;
  gap: 12px;
  margin: 0;
  padding: 0;
  list-style: none;
  font-size: 0.78rem;
  color: var(--muted-foreground);
}

.legend li { display: flex; align-items: center; gap: 5px; margin: 0; }
.legend .block { position: static; width: 18px; height: 12px; padding: 0; border-radius: 3px; }

.scroller { overflow-x: auto; }

.chart {
  position: relative;
  min-width: 46rem;
  padding-top: 22px;
  overflow: clip;
  isolation: isolate;
}

.axis { position: absolute; inset: 4px 0 0 var(--name-width); pointer-events: none; }

.tick {
  position: absolute;
  inset-block: 0;
  padding-left: 4px;
  border-left: 1px solid var(--border);
  font-size: 0.75rem;
  line-height: 1.2;
  color: var(--muted-foreground);
}

.now {
  position: absolute;
  inset-block: 14px 0;
  z-index: 1;
  border-left: 2px solid var(--foreground);
}

.now::before {
  content: "";
  position: absolute;
  top: -2px;
  left: -6px;
  border: 5px solid transparent;
  border-top: 7px solid var(--foreground);
}

.lane {
  display: grid;
  grid-template-columns: var(--name-width) 1fr;
  border-top: 1px solid var(--border);
}

.name {
  position: sticky;
  left: 0;
  z-index: 2;
  display: flex;
  align-items: center;
  overflow: hidden;
  background: var(--card);
}

.name > :global(button) {
  display: flex;
  flex-wrap: wrap;
  align-items: center;
  gap: 0 6px;
  width: 100%;
  height: 100%;
  align-content: center;
  justify-content: start;
  opacity: 1;
}

.whereabouts {
  display: inline-flex;
  align-items: center;
  gap: 2px;
  font-size: 0.78rem;
  color: var(--muted-foreground);
  white-space: nowrap;
}

.track { position: relative; margin: 3px 0; }

.block {
  position: absolute;
  display: block;
  min-width: 4px;
  min-height: 0;
  padding: 0;
  overflow: hidden;
  border: 1.5px solid var(--mark);
  border-radius: 6px;
  background: var(--tint);
  color: var(--foreground);
  font-size: 0.78rem;
  font-weight: 600;
  line-height: 1;
  text-align: center;
  white-space: nowrap;
}

.block[data-kind="heard"] {
  border-color: transparent;
  color: var(--muted-foreground);
  font-weight: 400;
}

.block[data-kind="in_session"], .block[data-kind="uncovered"] {
  background: var(--mark);
  color: var(--on-mark);
}

.block[data-kind="proposed"] { border-style: dashed; background: var(--card); color: var(--mark); }

.block[data-kind="clash"] {
  border-color: var(--warning-mark);
  background: repeating-linear-gradient(135deg, var(--warning-soft) 0 5px, color-mix(in srgb, var(--warning-mark) 35%, var(--warning-soft)) 5px 10px);
}

@media (max-width: 40rem) {
  .lanes { --name-width: 6rem; }
  .legend { order: 1; }

  .name > :global(button) {
    flex-direction: column;
    flex-wrap: nowrap;
    align-items: start;
    padding: 3px 0;
  }
}
