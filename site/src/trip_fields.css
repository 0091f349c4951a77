.halves { display: grid; gap: 1.5rem }
.fields { display: grid; grid-template-columns: repeat(auto-fit, minmax(9rem, 1fr)); gap: 0.75rem }
.picker { display: grid; gap: 0.35rem }
.verdict { --gap: 0.5rem }
.halves > .stack { align-content: start }
.halves > .card { display: flex; flex-direction: column; justify-content: space-between }
dl { display: grid; grid-template-columns: auto 1fr; gap: 0.25rem 1rem; margin: 0 }
dt { color: var(--muted-foreground) }
dd { margin: 0; font-weight: 500; font-variant-numeric: tabular-nums }

@media (min-width: 52rem) {
  .halves { grid-template-columns: minmax(0, 3fr) minmax(0, 2fr) }
}

/* On a phone the day has its own row, so that the two times are side by side. */
@media (max-width: 30rem) {
  .times > :global(:first-child) { grid-column: 1 / -1 }
}
