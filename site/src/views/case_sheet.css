.facts { display: grid; grid-template-columns: auto 1fr; gap: 6px 16px; margin: 0 0 16px; }
.facts dt { color: var(--muted-foreground); font-weight: 400; font-size: inherit; margin: 0; }
.facts dd { display: flex; gap: 4px; margin: 0; }

.choices { margin: 0; padding: 0; list-style: none; outline: none; }

.choices li {
  display: flex;
  align-items: center;
  justify-content: space-between;
  gap: 12px;
  margin: 0;
  padding: 10px 0;
  border-top: 1px solid var(--border);
}

.choices p { margin: 0; }

.choices label {
  margin-top: 6px;
  font-size: 0.8rem;
  font-weight: 400;
  color: var(--muted-foreground);
}

.choices button { flex: none; }
.reason { display: block; margin-top: 2px; font-size: 0.88rem; }
[data-standing="fits"] .reason { color: var(--success); }
[data-standing="tight"] .reason { color: var(--warning); }
[data-standing="ruled_out"] .reason { color: var(--muted-foreground); }
.answer { align-self: start; justify-self: start; }
