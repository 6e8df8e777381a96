.trunk, .lists { display: grid; grid-template-columns: minmax(0, 1fr); gap: 1rem }

@media (width >= 60rem) {
  .lists { grid-template-columns: 4fr 5.5fr 2.8fr }
}
