.plot {
  position: relative;
  height: clamp(13rem, 32vw, 19rem);
  margin: .75rem var(--plot-end) 1.75rem var(--plot-start);
  color: var(--muted-foreground);
  font-size: .8rem;
  print-color-adjust: exact;
}

.plot > *, .gridline span, .cursor .dot { position: absolute }
.plot svg { inset: 0; width: 100%; height: 100%; overflow: visible }
.gridline { inset-inline: 0; border-top: 1px solid var(--border) }
.gridline span { right: calc(100% + .6rem); translate: 0 -50% }
.tick { top: calc(100% + .5rem); translate: -50% }

.band { fill: var(--primary-text); opacity: .14 }
.line { fill: none; stroke: var(--primary-text); stroke-width: 3; stroke-linejoin: round; vector-effect: non-scaling-stroke }

.dot {
  width: .7rem;
  height: .7rem;
  border: 2px solid var(--card);
  border-radius: 50%;
  background: var(--primary-text);
  box-sizing: content-box;
  translate: -50% 50%;
}

.cursor { top: 0; bottom: 0; border-left: 2px dashed var(--mineral); translate: -1px }
.cursor .dot { left: -1px; width: .9rem; height: .9rem; background: var(--mineral) }

.untested {
  top: 0;
  right: 0;
  bottom: 0;
  display: grid;
  place-items: center;
  overflow: hidden;
  background: repeating-linear-gradient(135deg, var(--border) 0 1px, transparent 1px 9px);
  text-align: center;
  container-type: inline-size;
}

@container (max-width: 5rem) {
  .untested span { display: none }
}

.legend { display: flex; flex-wrap: wrap; gap: .25rem 1.25rem; margin: 0; padding: 0; list-style: none }
.legend li { display: flex; align-items: center; gap: .45rem; margin: 0; color: var(--muted-foreground); font-size: .85rem }
.legend span { width: 1.25rem; background: var(--primary-text); print-color-adjust: exact }
.line-key { height: 3px }
.band-key { height: .8rem; opacity: .2 }
