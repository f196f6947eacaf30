section { --gap: 8px; outline: none; }
.lawyer { display: grid; gap: 6px; padding-bottom: 10px; border-bottom: 1px solid var(--border); }
.swatch { flex: none; width: 14px; height: 14px; border-radius: 50%; background: var(--mark); }

.bars {
  display: grid;
  grid-template-columns: auto minmax(0, 1fr);
  align-items: center;
  gap: 8px;
  margin-left: 22px;
}

.bars > span:first-child { font-size: 0.85rem; color: var(--muted-foreground); }
small { margin-left: 22px; }
.field-row > input.floor { flex: none; width: 3.5rem; }
