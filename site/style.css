@import "stet/look";

/* Front-door green, with brass for whatever has to do with a key. */
@palette { color: #1f5c4a; gray: warm }

:root {
  --font-heading: "Iowan Old Style", "Palatino Linotype", Palatino, Georgia, serif;
  --brass: light-dark(#8a5a00, #f0c060);
  --brass-line: light-dark(#d19a1f, #c9962e);
  --brass-wash: light-dark(#fcf1d6, #3b2f12);
  --green-wash: color-mix(in oklab, var(--primary) 11%, var(--card));
}

.lobby { padding-top: 10vh }
.emblem {
  display: grid; place-items: center; width: 3rem; height: 3rem;
  border-radius: 50%; background: var(--brass-wash); color: var(--brass);
}
.brand svg { color: var(--brass) }
.me { display: flex; align-items: center; gap: .5rem; color: inherit; text-decoration: none }

.sign-in { width: 100%; max-width: 26rem; margin-inline: auto }
.signed-out { visibility: hidden }
.sign-in-again { width: 28rem; border: 0; background: none; box-shadow: none }
.sign-in-again[open] { display: grid; gap: 1rem }
.sign-in-again > .row { order: -1 }
.sign-in-again::backdrop { background: var(--background) }
