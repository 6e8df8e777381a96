.pairs { display: grid; grid-template-columns: minmax(0, 1fr); gap: 1rem }

@media (width >= 48rem) {
  .pairs { grid-template-columns: repeat(2, minmax(0, 1fr)) }
}
