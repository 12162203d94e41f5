@import "stet/look";

/* The build works out the page's colors from this one. `stet doc PAGE-PARTS.look` has the other settings, and the classes. */
@palette { color: #8c2f39; gray: warm }

:root {
  --font-heading: "Iowan Old Style", "Palatino Linotype", Palatino, Charter, Georgia, serif;
  --font-size: 15px;
}

.shell > main.flow { max-width: 68rem }
.brand { font-family: var(--font-heading); font-size: 1.2rem }
.own-avatar { text-decoration: none }
.reading { width: 100%; max-width: 42rem; margin-inline: auto }
.picker { display: grid; gap: .4rem }

.sign-in { width: 100%; max-width: 24rem; margin-inline: auto }
.signed-out { visibility: hidden }
.sign-in-again { width: 26rem; border: 0; background: none; box-shadow: none }
.sign-in-again[open] { display: grid; gap: 1rem }
.sign-in-again > .row { order: -1 }
.sign-in-again::backdrop { background: var(--background) }
fieldset[name=code] { display: contents }

.person { display: flex; align-items: center; gap: .75rem; min-width: 0; overflow-wrap: anywhere }
.person small { display: block; color: var(--muted-foreground) }
.tags { display: flex; flex-wrap: wrap; gap: .3rem }

.contacts { display: grid; grid-template-columns: repeat(auto-fill, minmax(min(100%, 26rem), 1fr)); gap: .75rem; padding: 0; list-style: none }
.contacts > li { display: flex; align-items: center; justify-content: space-between; gap: .75rem; margin: 0; padding: .85rem 1rem }
.contact-buttons { flex: none; --gap: .25rem }
