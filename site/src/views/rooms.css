.rooms {
  display: grid;
  grid-template-columns: repeat(auto-fill, minmax(min(100%, 16.5rem), 1fr));
  gap: 12px;
  outline: none;
}

.closed-rooms { grid-column: 1 / -1; gap: 6px 16px; font-size: 0.9rem; }
.closed-room { display: flex; align-items: center; gap: 6px; }
.closed-room b { overflow-wrap: anywhere; }
.closed-room button { flex: none; }

.room {
  display: flex;
  flex-direction: column;
  min-width: 0;
  padding: 10px 12px 8px;
  background: var(--card);
  border: 1px solid var(--border);
  border-radius: 12px;
  box-shadow: var(--lift);
  outline: none;
}

header { display: flex; align-items: center; gap: 8px; }

h3 {
  margin: 0 auto 0 0;
  font-family: var(--font-heading);
  font-size: 1.25rem;
  overflow-wrap: anywhere;
}

p { margin: 0; }

.delay { font-size: 0.8rem; font-weight: 600; color: var(--success); white-space: nowrap; }
.delay.is-behind { color: var(--warning); }
.recess { font-size: 0.8rem; font-weight: 600; color: var(--warning); }
.skipped { align-self: start; font-size: 0.85rem; color: var(--warning); }
.pace { font-size: 0.8rem; color: var(--muted-foreground); }

.pips { display: flex; align-items: center; gap: 2px; height: 12px; margin: 6px 0 8px; }

.pip {
  flex: 1;
  max-width: 24px;
  height: 4px;
  border-radius: 3px;
  background: color-mix(in srgb, var(--input) 55%, transparent);
}

.pip.is-ours { height: 10px; background: var(--mark); }
.pip.is-finished { opacity: 0.25; }
.pip.is-on { outline: 2px solid var(--foreground); }
.pip.is-skipped { height: 10px; background: none; border: 2px dotted var(--warning-mark); }

.current {
  flex: 1;
  display: flex;
  flex-direction: column;
  gap: 4px;
  min-height: 7.4rem;
  padding: 8px 10px 10px;
  border: 1px solid transparent;
  border-radius: 8px;
  background: var(--secondary);
}

.current.is-ours { background: var(--tint); }
.current.is-idle { background: none; border: 1px dashed var(--input); }
.current.is-done { align-items: center; justify-content: center; color: var(--muted-foreground); }

.state {
  display: flex;
  flex-wrap: wrap;
  align-items: center;
  gap: 4px;
  min-height: 1.4rem;
  font-size: 0.8rem;
}

.state > span:first-child, footer > span:first-child { margin-right: auto; }

.live::before {
  content: "";
  display: inline-block;
  width: 7px;
  height: 7px;
  margin: 0 5px 1px 0;
  border-radius: 50%;
  background: var(--success-mark);
}

.title { font-weight: 600; overflow-wrap: anywhere; }
.title.muted { font-weight: 400; }

.elapsed {
  height: 3px;
  margin-bottom: 3px;
  border-radius: 2px;
  background: color-mix(in srgb, var(--foreground) 12%, transparent);
}

.elapsed span {
  display: block;
  height: 100%;
  border-radius: inherit;
  background: var(--muted-foreground);
  transition: width 0.4s;
}

.is-ours .elapsed span { background: var(--mark); }
.elapsed.is-overrun span { background: var(--warning-mark); }

.taps { display: grid; grid-template-columns: 1fr 1fr; gap: 8px; margin-top: auto; }
.taps > :global(button) { min-height: 2.5rem; touch-action: manipulation; }

.taps > :global(button:not(.primary)) {
  background: var(--card);
  box-shadow: 0 0 0 1px color-mix(in srgb, var(--foreground) 16%, transparent);
}

.taps > :global(button:not(.primary):hover) { background: var(--accent); }

footer {
  display: flex;
  flex-wrap: wrap;
  align-items: center;
  gap: 4px;
  min-height: 1.5rem;
  margin-top: 6px;
  font-size: 0.85rem;
  color: var(--muted-foreground);
}

footer b { color: var(--foreground); }
