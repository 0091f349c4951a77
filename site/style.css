@import "stet/look";

/* The ochre of the breccia that the fossils lie in. */
@palette { color: #a8501e; gray: warm }

.inline-form { display: flex; flex-wrap: wrap; align-items: start; gap: 0.75rem }
.inline-form > div { flex: 1 1 9rem }
.inline-form > button { margin-top: 1.65rem }

.sign-in { width: 100%; max-width: 24rem; margin-inline: auto }
.signed-out { visibility: hidden }
.sign-in-again { width: 26rem; border: 0; background: none; box-shadow: none }
.sign-in-again[open] { display: grid; gap: 1rem }
.sign-in-again > .row { order: -1 }
.sign-in-again::backdrop { background: var(--background) }
fieldset[name=code] { display: contents }
.password-form { max-width: 26rem }
