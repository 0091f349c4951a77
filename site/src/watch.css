.right-now :is(.inward, .outward) { color: var(--way-text) }

/* So that it isn't only the color that tells a warning from an overdue alert. */
.unaccounted-warning { border: 2px dashed color-mix(in srgb, currentColor 45%, transparent) }

@media (max-width: 40rem) {
  #roll-call { grid-column: 1 / -1 }
}
