.work { display: grid; grid-template-columns: minmax(0, 1fr); gap: 2rem 3rem; align-items: start }
.work > .stack { gap: 2rem }

@media (width >= 60rem) {
  .work { grid-template-columns: minmax(0, 1fr) 22rem }
}
