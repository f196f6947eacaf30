.setup {
  display: grid;
  grid-template-columns: minmax(0, 1fr);
  gap: 14px;
  align-items: start;
  max-width: 86rem;
  margin: 0 auto;
}

@media (min-width: 62rem) { .setup { grid-template-columns: minmax(0, 1fr) 27rem; } }
.timings { display: grid; grid-template-columns: 1fr 1fr; gap: 10px; align-items: end; }
.timings label { margin: 0; font-size: 0.85rem; }
.timings input { width: 100%; }
