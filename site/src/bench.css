.next-step { display: flex; flex-wrap: wrap; align-items: center; gap: .75rem; background: var(--tint) }
.next-step hgroup { flex: 1 1 18rem; margin: 0 }

.facts { display: grid; grid-template-columns: auto 1fr; gap: .35rem 1rem; margin: 0 }
.facts dt { color: var(--muted-foreground) }
.facts dd { margin: 0; overflow-wrap: anywhere }

/* Each blend is a glass, which is fuller the later its round. */
.ladder { display: flex; gap: .3rem; margin: 0; padding: 0; list-style: none }
.ladder li { flex: 1; min-width: 0; max-width: 4rem; text-align: center; font-size: .8rem }
.ladder li::before {
  content: "";
  display: block;
  height: 3.25rem;
  margin-bottom: .25rem;
  clip-path: polygon(5% 0, 95% 0, 80% 100%, 20% 100%);
  background: linear-gradient(to top, var(--primary) calc(var(--strength) * 90%), var(--water) 0);
}
