.row { align-items: center }
.length { display: flex; align-items: center; gap: .5rem }
.length select { width: auto }

.starts { display: grid; grid-template-columns: repeat(12, minmax(0, 1fr)); gap: .25rem }
.starts button {
  grid-column: var(--column); justify-content: center; min-height: 2.1rem; text-align: center;
  border-radius: .35rem; font-size: .85rem; font-variant-numeric: tabular-nums;
}
.starts button:not(.refused):hover { background: var(--primary); color: var(--primary-foreground) }
.office { border: 1px solid transparent; background: var(--green-wash); color: var(--primary-text); font-weight: 500 }
.door { border: 1px solid var(--brass-line); background: var(--brass-wash); color: var(--brass); font-weight: 700 }
.refused { border: 1px dashed var(--border); color: var(--muted-foreground) }

.legend i { width: .9rem; height: .9rem; border-radius: .2rem }
.legend .office { border-color: var(--primary) }
.legend .refused { border-color: var(--muted-foreground) }

@media (max-width: 48rem) {
  .starts { grid-template-columns: repeat(6, minmax(0, 1fr)) }
  .starts button { grid-column: var(--narrow-column); min-height: 2.5rem }
}
