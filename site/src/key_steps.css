.steps { display: grid; gap: .9rem; margin: 0; padding: 0; list-style: none }
li { position: relative; display: flex; gap: .75rem; margin: 0 }
p { margin: 0; min-width: 0; line-height: 1.35; overflow-wrap: anywhere }
time { display: block; font-weight: 700; font-variant-numeric: tabular-nums }
a { position: relative; z-index: 2; display: block; width: fit-content; font-size: .85rem }
small { display: block; color: var(--muted-foreground); font-size: .85rem }
.absence { display: block; font-size: .85rem }

.step-icon {
  flex: none; display: grid; place-items: center; width: 2.4rem; height: 2.4rem;
  border-radius: 50%; background: var(--muted); color: var(--muted-foreground);
}
.visit { background: var(--green-wash); color: var(--primary-text) }
.door { background: var(--brass-wash); color: var(--brass) }

li:not(:last-child)::after {
  content: ""; position: absolute; top: 2.4rem; bottom: -.9rem; left: calc(1.2rem - 1px);
  border-left: 2px dotted var(--border);
}

.stop { display: grid; justify-items: start; gap: .35rem; min-width: 0 }
.stop a { display: inline; font-size: inherit; font-weight: 600 }

@container (min-width: 42rem) {
  .steps:not(.itinerary) { grid-template-columns: repeat(3, 1fr); gap: 1.5rem }
  .steps:not(.itinerary) li:not(:last-child)::after { display: none }
}
