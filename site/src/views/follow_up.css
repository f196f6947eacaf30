.tasks { display: grid; gap: 2px; }
.tasks label { margin: 0; font-weight: 400; white-space: normal; }
.tasks :checked + span { color: var(--muted-foreground); text-decoration: line-through; }
.outcome-fields { margin-top: 12px; }
h3 { margin: 0; }
