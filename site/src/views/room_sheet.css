.recess { --gap: 6px; margin-bottom: 12px; font-size: 0.9rem; }
.docket { margin: 0; padding: 0; list-style: none; outline: none; }

li {
  display: flex;
  flex-wrap: wrap;
  align-items: center;
  gap: 2px 10px;
  margin: 0 -8px;
  padding: 7px 8px;
  border-top: 1px solid var(--border);
}

li.is-finished { color: var(--muted-foreground); }
li.is-on { background: var(--success-soft); }
.about { flex: 1 1 9rem; min-width: 0; }

.about p {
  display: flex;
  flex-wrap: wrap;
  align-items: center;
  gap: 2px 6px;
  margin: 0;
  font-size: 0.92rem;
  color: var(--muted-foreground);
}

.about p.is-ours { color: inherit; font-weight: 600; }
small { font-size: 0.8rem; color: var(--muted-foreground); }
.buttons { display: flex; gap: 2px; margin-left: auto; }
