.running-head { display: none }
.running-head p { margin-block: .5rem; font-weight: 600 }

/* A browser repeats a table's header on every page, so on paper the whole sheet is a table. */
@media print {
  :global(main):has(> .running-head) { display: table; table-layout: fixed; width: 100%; padding-block: 0 }
  .running-head { display: table-header-group; break-inside: avoid }
}

/* Two of the headings have a water's name. */
.recipes :global(th *) { overflow-wrap: anywhere; white-space: normal }

.cups { display: inline-flex; gap: 2px; print-color-adjust: exact }

.cups span {
  display: grid;
  place-items: center;
  width: 1.4rem;
  height: 1.4rem;
  color: var(--muted-foreground);
  font-size: .75rem;
}

/* Only the blend's cup has a ring, since a high-contrast screen drops colors and fills. */
.cups .odd {
  border: 2px solid var(--primary);
  border-radius: 50%;
  background: var(--primary);
  color: var(--primary-foreground);
  font-weight: 700;
}

/* On paper only the blend's cup is drawn, so that the longest ladder fits across the page. */
@media print {
  .cups span:not(.odd) { display: none }
}
