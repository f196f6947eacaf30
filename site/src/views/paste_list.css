textarea {
  width: 100%;
  max-width: none;
  min-height: 10rem;
  max-height: 16rem;
  font-family: ui-monospace, monospace;
  font-size: 0.85rem;
  white-space: pre;
  overflow: auto;
}

.summary {
  max-height: 10rem;
  padding: 8px 12px;
  overflow: auto;
  border-radius: 8px;
  background: var(--muted);
}

.summary p { margin: 0; font-weight: 600; }
.summary ul { margin: 0; font-size: 0.88rem; }
