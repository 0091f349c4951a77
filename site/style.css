@import "stet/look";

/* The ochre of the breccia that the fossils lie in. */
@palette { color: #a8501e; gray: warm }

/* Each direction has one color everywhere. Arrows say the same for those who can't tell them apart. */
.inward { --way: #f5b13d; --way-text: light-dark(#8a5200, #f5b13d) }
.outward { --way: #6ec6f0; --way-text: light-dark(#0b628c, #6ec6f0) }

/* A row's end may be its count or its day, so it wraps where the look would cut it off. */
.list > li > div, .list small { white-space: normal }

/* A name may be one word that's wider than a phone. */
.list > li > div, .alert > p, .stats dd + dd, hgroup { overflow-wrap: anywhere }

.inline-form { display: flex; flex-wrap: wrap; align-items: start; gap: 0.75rem }
.inline-form > div { flex: 1 1 9rem }

/* This lines the button up with the fields beside it, below their labels. */
@media (min-width: 30rem) {
  .inline-form > button { margin-top: 1.65rem }
}

.sign-in { width: 100%; max-width: 24rem; margin-inline: auto }
.signed-out { visibility: hidden }
.sign-in-again { width: 26rem; border: 0; background: none; box-shadow: none }
.sign-in-again[open] { display: grid; gap: 1rem }
.sign-in-again > .row { order: -1 }
.sign-in-again::backdrop { background: var(--background) }
fieldset[name=code] { display: contents }
.password-form { max-width: 26rem }
.trip-form { max-width: none; grid-template-columns: minmax(0, 1fr); gap: 1.5rem }
main > .alert { max-width: none }
.dead-end { padding: 4rem 1rem; text-align: center }

.cave-mouth {
  display: grid;
  place-items: center;
  min-height: 100dvh;
  padding: 1rem;
  background: radial-gradient(ellipse at center, #b9843f, #6b5640 30%, #33271e 60%, #15100c);
}
