.right-now :is(.inward, .outward) { color: var(--way-text) }

/* This is the red of an overdue crew's bar, and has to be louder than any warning. */
.overdue-alert {
  padding-block: 1rem;
  border: 3px solid #7d140c;
  background: #c62f24;
  color: #fff;
  font-size: 1.05rem;
  print-color-adjust: exact;
}

.overdue-alert :global(:is(a, p, svg)) { color: inherit }
.overdue-alert strong { font-size: 1.25rem; font-weight: 700 }

.missed-alert { border: 2px solid #c62f24 }

/* So that it isn't only the color that tells a warning from an overdue alert. */
.unaccounted-warning { border: 2px dashed color-mix(in srgb, currentColor 45%, transparent) }

@media (max-width: 40rem) {
  #roll-call { grid-column: 1 / -1 }
}
