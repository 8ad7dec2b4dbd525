.setting { display: grid; grid-template-columns: minmax(0, 1fr) auto; gap: .5rem; align-items: start }
.sittings li > * { align-self: center }

/* The button stays beside the field when a message comes in below it. */
.setting button { grid-area: 1 / 2; align-self: end }
.setting > :global(.field-error) { grid-column: 1 / -1 }
