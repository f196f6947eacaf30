.watching { align-self: start; margin: 4px 0 0; font-size: 0.8rem; font-weight: 400; }

.unwatched {
  display: grid;
  grid-template-columns: 1fr auto;
  align-items: center;
  gap: 2px 8px;
  font-size: 0.8rem;
}

.seen { font-weight: 600; }
.guess { grid-column: 1 / -1; font-style: italic; color: var(--muted-foreground); }
p { margin: 0; }
