.alerts {
  display: grid;
  grid-template-columns: minmax(0, 1fr);
  gap: 10px;
  align-content: start;
  outline: none;
}

header {
  display: flex;
  flex-wrap: wrap;
  align-items: baseline;
  justify-content: space-between;
  gap: 0 8px;
}

header p { font-size: 0.85rem; color: var(--muted-foreground); }
h2, h3, p { margin: 0; }

.all-clear {
  display: flex;
  align-items: center;
  gap: 12px;
  padding: 16px;
  border-radius: 12px;
  background: var(--success-soft);
  color: var(--success);
}

.all-clear button { flex: none; margin-left: auto; }
.all-clear :global(svg) { flex: none; width: 1.8rem; height: 1.8rem; }

.problem {
  display: flex;
  flex-direction: column;
  gap: 4px;
  padding: 10px 12px 12px;
  background: var(--card);
  border: 1px solid var(--border);
  border-radius: 12px;
  box-shadow: var(--lift);
}

.problem.is-reminder { border-style: dashed; border-color: var(--warning-mark); }

.problem.is-uncovered, .problem.is-barred, .problem.is-passed-over {
  border-color: var(--destructive);
  background: var(--destructive-soft);
}

.when { display: flex; flex-wrap: wrap; align-items: center; gap: 8px; font-size: 0.85rem; }
h3 { font-size: 1rem; overflow-wrap: anywhere; }
.why, .fallback, .advice { font-size: 0.88rem; }
.fallback { color: var(--muted-foreground); }

.advice {
  display: grid;
  gap: 6px;
  margin: 4px 0 0;
  padding: 8px 10px;
  list-style: none;
  border-radius: 8px;
  background: var(--success-soft);
}

.advice li { margin: 0; }

.advice small {
  display: block;
  margin-top: 2px;
  font-size: 0.8rem;
  color: var(--muted-foreground);
}

.buttons { display: flex; gap: 8px; margin-top: auto; padding-top: 4px; }
.buttons .primary, .is-passed-over .buttons button { flex: 1; min-height: 2.4rem; }

details { margin: 0; }
.cards { display: grid; gap: 10px; }
.cards:empty { display: none; }

/* Above the rooms, the cards are in one row that is swiped, so that the rooms stay within reach. */
@media (max-width: 61.99rem) {
  .cards {
    grid-auto-flow: column;
    grid-auto-columns: min(88%, 21rem);
    overflow-x: auto;
    scroll-snap-type: x proximity;
  }

  .problem { scroll-snap-align: start; }
}
