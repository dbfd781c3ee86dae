.choice { flex: 1; display: grid; grid-template-columns: minmax(0, 1fr) auto auto; align-items: center; gap: .5rem 1rem; min-width: 0; padding-block: .35rem }
.choice b { overflow-wrap: anywhere }
.minutes { display: flex; gap: .75rem }
.minutes label { font-size: .85rem }

@media (max-width: 48rem) {
  .choice { grid-template-columns: minmax(0, 1fr) auto }
  .minutes { grid-row: 2; grid-column: 1 / -1 }
}
