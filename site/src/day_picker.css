.day-picker { display: flex; align-items: center; gap: .5rem }
.days { flex: 1; display: grid; grid-template-columns: repeat(7, minmax(0, 1fr)); gap: .35rem }
.days button {
  display: grid; justify-items: center; gap: 0; padding: .4rem 0; line-height: 1.25;
  border: 1px solid var(--border); border-radius: var(--radius); background: var(--card);
}
.days button:hover { border-color: var(--primary) }
.days b { font-size: 1.15rem }
.days small { color: var(--muted-foreground); font-size: .75rem; white-space: nowrap }
.days .note { min-height: 1.25em }
.days .past { background: none; color: var(--muted-foreground) }
.days [aria-pressed=true] { border-color: var(--primary); background: var(--primary); color: var(--primary-foreground) }
.days [aria-pressed=true] small { color: inherit }
input { width: auto }

@media (max-width: 48rem) {
  .day-picker { flex-wrap: wrap; justify-content: space-between }
  .days { flex-basis: 100%; order: 2; gap: .2rem }
  .days .note { font-size: .65rem }
  [aria-label="Next week"] { order: 1 }
}
