@import "stet/look";

/* Front-door green, with brass for whatever has to do with a key. */
@palette { color: #1f5c4a; gray: warm }

:root {
  --font-heading: "Iowan Old Style", "Palatino Linotype", Palatino, Georgia, serif;
  --brass: light-dark(#8a5a00, #f0c060);
  --brass-bright: #f0c060;
  --on-brass: #2b1d00;
  --brass-line: light-dark(#d19a1f, #c9962e);
  --brass-wash: light-dark(#fcf1d6, #3b2f12);
  --green-wash: color-mix(in oklab, var(--primary) 11%, var(--card));
}

.lobby { max-width: 28rem; margin-inline: auto; padding: 12vh 1rem 2rem }
.emblem {
  display: grid; place-items: center; width: 3rem; height: 3rem;
  border-radius: 50%; background: var(--brass-wash); color: var(--brass);
}
.brand svg { color: var(--brass-bright) }
.me { display: flex; align-items: center; gap: .5rem; color: inherit; text-decoration: none }

.sign-in { width: 100%; max-width: 26rem; margin-inline: auto }
.signed-out { visibility: hidden }
.sign-in-again { width: 28rem; border: 0; background: none; box-shadow: none }
.sign-in-again[open] { display: grid; gap: 1rem }
.sign-in-again > .row { order: -1 }
.sign-in-again::backdrop { background: var(--background) }

.two-lines { display: grid; line-height: 1.35 }
.two-lines a { font-weight: 600 }
.as-typed { white-space: pre-line; overflow-wrap: anywhere }
.pair { display: grid; grid-template-columns: repeat(auto-fit, minmax(11rem, 1fr)); gap: 1rem }

.facts { display: grid; grid-template-columns: repeat(auto-fit, minmax(15rem, 1fr)); gap: 1.25rem 2.5rem }
.facts > div { display: block }
.facts dt { display: flex; align-items: center; gap: .4rem; margin-bottom: .25rem; color: var(--foreground); font-weight: 600 }
.facts dd { margin: 0; color: var(--muted-foreground) }

.listing-form { max-width: none }
.hours-row { display: grid; grid-template-columns: 7.5rem 1fr 1fr; align-items: center; gap: .5rem; min-height: 2.5rem }
.hours-row input[type=time] { width: 100% }
.hours-row > .field-error { grid-column: 1 / -1 }

.group { --gap: .75rem }
.group + .group { margin-top: 2rem }
.columns:has(> form) { align-items: start }
.badges { --gap: .35rem }
.count {
  min-width: 1.25rem; padding-inline: .35rem; border-radius: 1rem; text-align: center;
  font-size: .75rem; font-weight: 700; line-height: 1.25rem; background: var(--brass-bright); color: var(--on-brass);
}

.viewing { position: relative; container-type: inline-size }
.viewing > .row { row-gap: .15rem }
.viewing h3 a { color: inherit; text-decoration: none }
.viewing h3 a::after { content: ""; position: absolute; inset: 0; z-index: 1 }
.viewing:has(h3 a:hover) { border-color: var(--primary) }
.viewing.flagged { border-color: var(--brass-line); box-shadow: inset 4px 0 var(--brass-line) }
.viewing.over { background: none; color: var(--muted-foreground); box-shadow: none }

a.go, .go { display: inline-flex; align-items: center; color: var(--primary-text); font-weight: 500; white-space: nowrap }

main > p.alert, .viewing > p.alert { max-width: none }

.legend { display: flex; flex-wrap: wrap; gap: .25rem 1.25rem; margin: 0; padding: 0; list-style: none; font-size: .85rem; color: var(--muted-foreground) }
.legend li { display: flex; align-items: center; gap: .4rem; margin: 0 }
a.quiet { color: inherit; text-decoration: none }
a.quiet:hover { text-decoration: underline }
.key-note { color: var(--brass); font-weight: 600 }

@media (max-width: 48rem) {
  nav a:has(.count) { position: relative }
  nav .count { position: absolute; top: .1rem; left: calc(50% + .5rem) }
  .hours-row { grid-template-columns: 1fr 1fr }
  .hours-row > label { grid-column: 1 / -1 }
}
