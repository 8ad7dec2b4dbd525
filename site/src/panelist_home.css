.current { display: grid; gap: 1rem; grid-template-columns: repeat(auto-fill, minmax(min(100%, 22rem), 1fr)) }
.current h2, .current p { margin: 0 }
.current h2 { flex: 1; overflow-wrap: anywhere }
.current .button { margin-top: auto }
.your-turn { border-color: var(--primary); background: var(--tint) }
