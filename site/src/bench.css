.next-step { display: flex; flex-wrap: wrap; align-items: center; gap: .75rem; background: var(--tint) }
.next-step hgroup { flex: 1 1 18rem; margin: 0 }

.facts { display: block; margin: 0 }
.facts dt { color: var(--muted-foreground) }
.facts dd { margin: 0 0 .6rem; overflow-wrap: anywhere }

/* Each blend is a glass, which is fuller the later its round. */
.ladder { display: grid; grid-template-columns: repeat(auto-fill, minmax(2.5rem, 1fr)); gap: .3rem; margin: 0; padding: 0; list-style: none }
.ladder li { margin: 0; text-align: center; font-size: .8rem }
.ladder li::before {
  content: "";
  display: block;
  height: 3.25rem;
  margin-bottom: .25rem;
  clip-path: polygon(5% 0, 95% 0, 80% 100%, 20% 100%);
  background: linear-gradient(to top, var(--primary) calc(var(--strength) * 90%), var(--water) 0);
}
