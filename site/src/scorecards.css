.mark {
  display: inline-block;
  min-width: 3.5rem;
  padding: .15rem 0;
  border-radius: 1rem;
  color: var(--muted-foreground);
  text-align: center;
  print-color-adjust: exact;
}

.right { background: var(--water); color: var(--foreground) }
.in-run { background: var(--primary); color: var(--primary-foreground); font-weight: 600 }

/* The table's key speaks of filled picks, and a high-contrast screen would drop the fill. */
@media (forced-colors: active) {
  .in-run { background: CanvasText; color: Canvas; forced-color-adjust: none }
}

/* So that the longest ladder fits across the page. */
@media print {
  .mark { min-width: 2.2rem; font-size: .75rem }
}
