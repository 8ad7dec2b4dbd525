.tasting {
  display: grid;
  justify-items: center;
  gap: 1.1rem;
  width: 100%;
  max-width: 38rem;
  margin-inline: auto;
  text-align: center;
  outline: none;
}

.tasting > *, .tasting form > * { margin: 0 }
.tasting form { display: grid; gap: 1rem; width: 100% }
.tasting h2 { font-size: 1.5rem }
.emblem { width: 3rem; height: 3rem; color: var(--primary-text) }
.instructions { display: grid; gap: .5rem; text-align: start }

.rounds { display: flex; flex-wrap: wrap; justify-content: center; gap: .35rem; padding: 0; list-style: none }

.rounds li {
  display: grid;
  place-items: center;
  width: 2.3rem;
  height: 2.3rem;
  margin: 0;
  border: 2px solid var(--border);
  border-radius: 50%;
  color: var(--muted-foreground);
  font-size: .85rem;
  font-weight: 600;
}

.rounds .done { border-color: transparent; background: var(--water); color: var(--foreground) }
.rounds [aria-current] { border-color: var(--primary); color: var(--primary-text) }

.cups { display: grid; grid-template-columns: repeat(3, 1fr); gap: .6rem }

.cup {
  display: grid;
  justify-items: center;
  justify-content: stretch;
  gap: .4rem;
  padding: 1rem .6rem .6rem;
  border: 2px solid var(--border);
  border-radius: 1rem;
  font-size: 1.5rem;
  font-weight: 700;
}

.cup:hover { border-color: var(--primary) }
.cup[aria-pressed=true] { border-color: var(--primary); background: var(--water) }
.lock-in { width: 100%; min-height: 3rem; font-size: 1.05rem }
