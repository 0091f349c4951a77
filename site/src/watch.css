.right-now :is(.inward, .outward) { color: var(--way-text) }
