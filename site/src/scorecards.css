.mark {
  display: inline-block;
  min-width: 4.25rem;
  padding: .15rem .5rem;
  border-radius: 1rem;
  color: var(--muted-foreground);
  text-align: center;
  print-color-adjust: exact;
}

.right { background: var(--water); color: var(--foreground) }
.in-run { background: var(--primary); color: var(--primary-foreground); font-weight: 600 }
