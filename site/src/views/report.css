.report {
  display: grid;
  grid-template-columns: minmax(0, 1fr);
  gap: 14px;
  max-width: 80rem;
  margin: 0 auto;
}

header {
  display: flex;
  flex-wrap: wrap;
  align-items: center;
  justify-content: space-between;
  gap: 8px;
}

h2, h3, hgroup p { margin: 0; }
h3 { margin-bottom: 8px; font-size: 0.95rem; }
small { display: block; font-size: 0.8rem; font-weight: 400; color: var(--muted-foreground); }
small.warning { color: var(--warning); }
.note { max-width: 22rem; font-style: italic; white-space: normal; }

@media (min-width: 48rem) { .report :global(table) { min-width: 60rem; } }

.summary {
  display: grid;
  grid-template-columns: repeat(auto-fit, minmax(min(100%, 20rem), 1fr));
  gap: 14px;
}

.figures {
  display: grid;
  grid-template-columns: 1fr 1fr;
  gap: 12px;
  align-content: space-around;
  margin: 0;
}

.figures dt { margin: 0; font-size: 0.85rem; font-weight: 400; color: var(--muted-foreground); }
.figures dd { margin: 0; font-size: 1.45rem; font-weight: 700; }

.tally {
  display: grid;
  grid-template-columns: 8rem 1fr 1.6rem;
  align-items: center;
  gap: 8px;
  min-height: 1.7rem;
  margin: 0;
  font-size: 0.9rem;
}

.tally b { text-align: end; }

.gauge span {
  display: block;
  height: 10px;
  border-radius: 3px;
  background: var(--mark, var(--primary));
  print-color-adjust: exact;
}

@media print {
  .actions, .toolbar { display: none; }
  .report { zoom: 0.68; }
  .summary { grid-template-columns: repeat(3, 1fr); }
}
