@import "stet/look";

/* The build works out the page's colors from this one. `stet doc PAGE-PARTS.look` has the other settings, and the classes. */
@palette { color: #274b86; gray: warm }

:root {
  --font-heading: "Iowan Old Style", "Palatino Linotype", Palatino, Charter, Georgia, serif;
  --font-size: 15px;
}

.brand { font-family: var(--font-heading); font-size: 1.2rem }
.own-avatar { text-decoration: none }
.reading { width: 100%; max-width: 42rem; margin-inline: auto }
.picker, .hinted { display: grid; grid-template-columns: minmax(0, 1fr); gap: .4rem }
.picker [role=option] { white-space: normal; overflow-wrap: anywhere }
.picker.has-more [role=listbox]::before {
  content: var(--heading) / "";
  display: block;
  padding: .35rem .55rem;
  font-size: .85rem;
  white-space: normal;
  color: var(--muted-foreground);
}
.kept-from input { width: 100% }

.sign-in { width: 100%; max-width: 24rem; margin-inline: auto }
.signed-out { visibility: hidden }
.sign-in-again { width: 26rem; border: 0; background: none; box-shadow: none }
.sign-in-again[open] { display: grid; gap: 1rem }
.sign-in-again > .row { order: -1 }
.sign-in-again::backdrop { background: var(--background) }
fieldset[name=code] { display: contents }

.person { display: flex; align-items: center; gap: .75rem; min-width: 0; overflow-wrap: anywhere }
.applicants > li { flex-wrap: wrap; justify-content: end }
.applicants .person { flex: 1 1 18rem }
.person small { display: block; white-space: normal; font-weight: normal; color: var(--muted-foreground) }
.tags { display: flex; flex-wrap: wrap; gap: .3rem }

.contacts { display: grid; grid-template-columns: repeat(auto-fill, minmax(min(100%, 26rem), 1fr)); gap: .75rem; padding: 0; list-style: none }
.contacts > li { display: flex; align-items: center; justify-content: space-between; gap: .75rem; margin: 0; padding: .85rem 1rem }
.contact-buttons { flex: none; --gap: .25rem }

.tiles { display: grid; gap: .75rem; padding: 0; list-style: none }
.tiles:empty, .forecast:empty { display: none }
.tiles > li { margin: 0; min-width: 0 }
.tile { display: grid; grid-template-columns: minmax(0, 1fr); gap: .6rem; padding: 1rem 1.15rem; color: inherit; text-decoration: none }
.tile:hover { border-color: var(--primary-text) }
.tile h3 { margin: 0; font-family: var(--font-heading); font-size: 1.2rem; text-wrap: pretty }
.letter > header { display: flex; margin: 0; align-items: start; justify-content: space-between; gap: .25rem 1rem }
.letter > header > :last-child { flex: none }

h1, h3, .prose, dialog p { overflow-wrap: anywhere }
.prose { margin: 0; white-space: pre-wrap; font-family: var(--font-heading); font-size: 1.1rem; line-height: 1.55 }
.letter { display: grid; gap: .85rem }
.reply { border-inline-start: 3px solid var(--primary-text) }
.note { margin-inline-start: clamp(.75rem, 5vw, 2.5rem); background: var(--muted); border-color: transparent; box-shadow: none }
.urgent { border-color: color-mix(in srgb, var(--primary-text) 45%, var(--border)) }
textarea { min-height: 7rem }
form > p.count { margin: 0 }
form > p.muted { margin: 0; font-size: .9rem }
form.urgent > p { margin: 0 }
