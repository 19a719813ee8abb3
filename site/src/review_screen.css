.workbench { display: grid; grid-template-columns: minmax(0, 1fr); gap: 1.25rem; align-items: start }

@media (min-width: 62rem) {
  .workbench { grid-template-columns: minmax(0, 1fr) 21rem; grid-template-rows: auto 1fr }
  .beside { grid-row: span 2 }
}
