.advice { display: grid; gap: .25rem; background: var(--tint) }
.advice p { margin: 0 }
.advice p:first-child { font-size: 1.25rem; font-weight: 600 }
