.day-picker { width: auto }
.week { display: grid; grid-template-columns: auto repeat(7, 1fr) auto; gap: 0.25rem }

.week a {
  display: grid;
  place-content: center;
  padding: 0.4rem 0.25rem;
  border-radius: var(--radius);
  color: inherit;
  text-align: center;
  text-decoration: none;
}

.week a:hover { background: var(--muted) }
.week small { color: var(--muted-foreground); white-space: nowrap }
.week .today { color: var(--primary-text) }
.week [aria-current] { background: var(--muted); box-shadow: inset 0 -2px var(--primary) }

@media (max-width: 40rem) {
  .week { gap: 0; font-size: 0.8rem }
  .week a { padding-inline: 0.1rem }
  .week strong { width: min-content; margin-inline: auto }
  .week small { font-size: 0.68rem }
}
