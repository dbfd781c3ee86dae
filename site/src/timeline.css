.timeline { overflow-x: auto; border: 1px solid var(--border); border-radius: var(--radius); background: var(--card) }
.lane { display: flex; min-width: calc(var(--head) + var(--hours) * 4.5rem); --head: 13rem }
.lane + .lane { border-top: 1px solid var(--border) }
.head {
  position: sticky; left: 0; z-index: 3; flex: none; display: grid; align-content: center;
  width: var(--head); padding: .4rem .9rem; background: var(--card); overflow-wrap: anywhere;
  border-right: 1px solid var(--border);
}

.axis { flex: 1; display: flex; padding-block: .4rem; font-size: .75rem; color: var(--muted-foreground) }
.axis span { flex: 1 1 0; text-indent: .25rem }

/* Hatching shows wherever the viewing hours don't cover it, and the hours' lines lie over both. */
.track {
  position: relative; flex: 1; min-height: 3.9rem;
  background: repeating-linear-gradient(135deg, var(--muted) 0 2px, transparent 2px 7px);
}
.track::before {
  content: ""; position: absolute; inset: 0; z-index: 1;
  background: linear-gradient(to left, var(--border) 1px, transparent 1px) 0 0 / calc(100% / var(--hours));
}
.track > * { position: absolute; z-index: 2 }
.track > .open { inset-block: 0; z-index: 0; background: var(--card) }
.now { inset-block: 0; border-left: 2px solid var(--destructive); pointer-events: none }

.visit {
  top: calc(50% - 1.35rem); display: grid; place-content: center; height: 1.9rem;
  border: 1px solid var(--primary); border-radius: .35rem; background: var(--green-wash);
  color: var(--primary-text); font-size: .72rem; font-weight: 700; text-decoration: none;
}
.visit.mine { background: var(--primary); color: var(--primary-foreground); box-shadow: inset 0 0 0 1px var(--card) }
.visit.duty { border: 1px dashed var(--brass); background: var(--brass-wash); color: var(--brass) }
.visit.absent {
  border: 2px solid var(--destructive); color: var(--destructive);
  background: color-mix(in oklab, var(--destructive) 12%, var(--card));
}
.key-out { top: calc(50% + .9rem); height: 4px; background: var(--brass-line) }
.handover {
  top: calc(50% + .9rem + 2px); display: grid; place-items: center; width: 1.1rem; height: 1.1rem;
  border-radius: 50%; background: var(--brass-bright); color: var(--on-brass); translate: -50% -50%;
}
.handover :global(svg) { width: .7rem; height: .7rem }
.unseen {
  position: absolute; top: -.3rem; left: calc(50% - .3rem); width: .6rem; height: .6rem;
  border-radius: 50%; background: var(--destructive); outline: 2px solid var(--card);
}

.legend li > * { position: static; translate: none }
.legend .visit { width: 1.3rem; height: .9rem; border-radius: .2rem }
.legend .key-out { width: 1.3rem }

@media (max-width: 48rem) {
  .lane { --head: 7.5rem }
  .head { padding-inline: .6rem; font-size: .85rem }
}
