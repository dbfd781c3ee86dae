.flag {
  display: flex; flex-wrap: wrap; align-items: flex-start; gap: .75rem; padding: 1rem 1.25rem;
  border: 1px solid var(--brass-line); border-radius: var(--radius); background: var(--brass-wash);
}
.flag > :global(svg) { flex: none; margin-top: .2rem; color: var(--brass) }
.flag > div { flex: 1 1 14rem; min-width: 0; margin: 0; overflow-wrap: anywhere }
h3, p { margin: 0 }
.muted { margin-bottom: .5rem }
.news { font-weight: 600 }
del { color: var(--muted-foreground); background: none }
button { margin: 0 0 0 auto; align-self: center; background: var(--brass-bright); color: var(--on-brass) }
