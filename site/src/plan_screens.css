.plan { max-width: 48rem }
.field-pair { display: grid; gap: 1rem; grid-template-columns: 3fr 2fr }
.rungs { display: grid; gap: .75rem; grid-template-columns: repeat(auto-fill, minmax(5.5rem, 1fr)) }

@media (max-width: 36rem) {
  .field-pair { grid-template-columns: 1fr }
}
