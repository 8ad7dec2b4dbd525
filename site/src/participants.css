.sitting a, .sitting small { display: block }
.sitting a { min-width: 5rem; white-space: normal; overflow-wrap: anywhere }

/* So that the headings and the sideways scrollbar stay in view. */
@media screen {
  .participants :global(.pin-first) { max-height: 70dvh }
}

/* Otherwise a phone paints thousands of cells again whenever the chart's slider moves. */
@media screen and (max-width: 48rem) {
  .participants :global(.pin-first) { content-visibility: auto; contain-intrinsic-size: auto 20rem }
}
