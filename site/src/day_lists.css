.trip { flex-wrap: wrap }
.trip > div:first-child { flex: 1 1 12rem; display: grid; gap: 0.15rem }
.trip-name { font-weight: 600; color: inherit }
.turn.past > * { opacity: 0.6 }

.arrow {
  display: grid;
  flex: none;
  place-items: center;
  width: 2rem;
  height: 2rem;
  border-radius: 50%;
  color: var(--way-text);
  background: color-mix(in srgb, var(--way) 25%, transparent);
}
