/* Two of the headings have a water's name. */
.recipes :global(th *) { overflow-wrap: anywhere; white-space: normal }

.cups { display: inline-flex; gap: 2px; print-color-adjust: exact }

.cups span {
  display: grid;
  place-items: center;
  width: 1.4rem;
  height: 1.4rem;
  border: 1px solid var(--border);
  border-radius: 50%;
  color: var(--muted-foreground);
  font-size: .75rem;
}

.cups .odd {
  border-color: var(--primary);
  background: var(--primary);
  color: var(--primary-foreground);
  font-weight: 700;
}

/* On paper only the blend's cup is drawn, so that the longest ladder fits across the page. */
@media print {
  .cups span:not(.odd) { display: none }
}
