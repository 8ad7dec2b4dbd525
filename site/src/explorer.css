.explorer {
  --plot-start: 2.75rem;
  --plot-end: 1rem;

  display: grid;
  grid-template-columns: 17rem minmax(0, 1fr);
  gap: 1.5rem 2.5rem;
  break-inside: avoid;
}

.answer, .figure { display: grid; align-content: start; gap: .5rem }
.answer { gap: 1rem }
.answer label { max-width: 9rem }
.answer .stack { --gap: .6rem }
.answer .link { justify-self: start }
.explorer p, .explorer h2 { margin: 0 }

.headline { color: var(--mineral); font-size: 3.5rem; font-weight: 700; letter-spacing: -.03em; line-height: 1 }
.headline small { color: inherit; font-size: 1.25rem; letter-spacing: 0 }
.verdict { font-size: 1.05rem; font-weight: 500 }
.range, .caveat, .axis-title { color: var(--muted-foreground); font-size: .9rem }
.axis-title { padding-left: var(--plot-start); text-align: center }

.people { display: flex; flex-wrap: wrap; gap: .25rem; print-color-adjust: exact }

.people span {
  display: grid;
  place-items: center;
  width: 1.85rem;
  height: 1.85rem;
  border-radius: 50%;
  background: var(--muted);
  color: var(--muted-foreground);
}

.people .notices { background: var(--mineral); color: var(--background) }

/* The slider overhangs by half of its thumb, which then sits under the chart's cursor. */
input[type=range] {
  width: calc(100% - var(--plot-start) - var(--plot-end) + 1rem);
  margin-left: calc(var(--plot-start) - .5rem);
}

/* The chart goes first on a phone, so that the slider stays put as the words below it change. */
@media (max-width: 48rem) {
  .explorer { grid-template-columns: minmax(0, 1fr) }
  .figure { order: -1 }
}
