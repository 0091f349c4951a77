figure { container: figure / inline-size; display: grid; gap: 0.5rem; margin: 0 }
figcaption { font-size: 0.85rem; gap: 0.25rem 1rem }
.key { display: inline-flex; align-items: center; gap: 0.25rem; color: var(--way-text); font-weight: 600 }
.swatch { padding-inline: 0.5rem; border-radius: 0 0 0.4rem 0.4rem }
.lit { background: #fbe9c6; color: #33271e }
.red { background: #c62f24; color: #fff }

/* The cave is dark in both themes. Its layers are measured down from the top. */
.cave {
  --surface: 3.25rem;
  --squeeze: 3.5rem;
  --lane-height: 2.3rem;
  --layers: linear-gradient(
    #6b5640 var(--surface),
    #15100c 0 calc(var(--surface) + var(--squeeze)),
    #33271e 0
  );

  display: flex;
  overflow: hidden;
  border-radius: calc(var(--radius) * 1.5);
  height: calc(var(--surface) + var(--squeeze) + var(--lanes) * var(--lane-height) + 2.25rem);
  background: var(--layers);
  color: #f6eee3;
  font-size: 0.8rem;
  isolation: isolate;
  print-color-adjust: exact;
}

.strata {
  display: grid;
  grid-template-rows: var(--surface) var(--squeeze) 1fr;
  align-items: center;
  padding-inline: 0.75rem;
  font-size: 0.68rem;
  letter-spacing: 0.08em;
  text-transform: uppercase;
}

.plot { container-type: inline-size; position: relative; flex: 1; overflow: hidden }
.hour { position: absolute; inset-block: 0; padding: 0.35rem 0.25rem; border-left: 1px solid #ffffff1a; font-size: 0.72rem }
.now { position: absolute; inset-block: 1.6rem 0; z-index: 1; border-left: 2px dotted #fff }
.now span { position: absolute; bottom: 0.3rem; translate: -50%; padding: 0 0.4rem; border-radius: 1rem; background: #fff; color: #15100c; font-size: 0.7rem; font-weight: 600 }

.route { --depth: calc(var(--squeeze) + 0.9rem + var(--lane) * var(--lane-height)) }

/* A short crossing or stay is widened about its middle, so that it can still be seen. */
.crossing, .stay { min-width: 0.625rem; translate: -50% }

/* The faint shaft joins a crossing to its crew's bar. */
.crossing {
  position: absolute;
  top: var(--surface);
  height: calc(var(--depth) + 0.4rem);
  background: color-mix(in srgb, var(--way) 22%, transparent);
}

.pointer { position: absolute; bottom: 100%; left: 50%; translate: -50%; color: var(--way) }
.people { display: flex; gap: 1px; height: var(--squeeze) }
.people span { flex-basis: 0; background: var(--way); opacity: 0.9 }

.stay {
  position: absolute;
  top: calc(var(--surface) + var(--depth));
  z-index: 2;
  display: grid;
  align-items: center;
  height: 1.8rem;
  border-radius: 0 0 0.6rem 0.6rem;
  background: #6b5640;
  color: #fff;
}

.label {
  position: absolute;
  display: -webkit-box;
  -webkit-box-orient: vertical;
  -webkit-line-clamp: 2;
  overflow: hidden;
  overflow-wrap: anywhere;
  width: calc(var(--room) * 1cqw);
  padding-inline: 0.3rem;
  line-height: 0.9rem;
  text-align: center;
}

.inside .stay { background: #fbe9c6; color: #33271e }
.overdue .stay { background: #c62f24; color: #fff }
.extra .stay { background: #6ec6f0; color: #15100c }
.extra .label span { display: inline-block; white-space: pre }
.done .stay { background: #46382c; color: #cfc2b2 }
.done .crossing { opacity: 0.55 }
.proposed .stay { background: #15100c }
.proposed :is(.stay, .people) { outline: 2px dashed #fff; outline-offset: -1px }
.proposed .people span { opacity: 0.65 }
a:is(:hover, :focus-visible) :is(.stay, .people) { outline: 2px solid #fff }

/* diagram.stet arranges the labels for each of these. One that's beside its bar is on the rock. */
@container figure (width >= 52rem) {
  .cave { --lanes: var(--wide-lanes) }
  .route { --lane: var(--wide-lane); --room: var(--wide-room) }
  .wide-after .label { left: 100%; color: #f6eee3; text-align: left }
  .wide-before .label { right: 100%; color: #f6eee3; text-align: right }
}

@container figure (width < 52rem) {
  .cave { --lanes: var(--narrow-lanes) }
  .route { --lane: var(--narrow-lane); --room: var(--narrow-room) }
  .narrow-after .label { left: 100%; color: #f6eee3; text-align: left }
  .narrow-before .label { right: 100%; color: #f6eee3; text-align: right }
  .headcount { display: none }

  /* Widened crossings can overlap here, so neither direction may hide the other. */
  .people { height: calc(var(--squeeze) * 0.7) }
  .outward .people { margin-top: calc(var(--squeeze) * 0.3) }
}

/* A narrow screen still shows the whole day, with fewer labels. */
@media (max-width: 64rem) {
  .hour.minor { color: transparent }
}

@media (max-width: 40rem) {
  .strata { padding-inline: 0.2rem; font-size: 0.55rem; letter-spacing: 0.02em }
  .strata span { writing-mode: vertical-rl; rotate: 180deg }
  .people { gap: 0 }
}
