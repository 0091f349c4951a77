.right-now :is(.inward, .outward) { color: var(--way-text) }

@media (max-width: 40rem) {
  #roll-call { grid-column: 1 / -1 }
}
