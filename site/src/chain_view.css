.chain { --knot: 3rem; display: flex; margin: 0; padding: .4rem 0; list-style: none; overflow-x: auto }

li {
  position: relative;
  display: grid;
  flex: 1 0 4.5rem;
  align-content: start;
  justify-items: center;
  gap: .5rem;
  margin: 0;
  text-align: center;
  line-height: 1.3;
}

/* The line from the person before. */
li + li::before {
  content: "";
  position: absolute;
  top: calc(var(--knot) / 2 - 1px);
  inset-inline-end: calc(50% + var(--knot) / 2 + .3rem);
  width: calc(100% - var(--knot) - .6rem);
  border-top: 2px solid var(--primary-text);
}
li.ahead::before { border-top: 2px dotted var(--input) }

.knot {
  display: grid;
  place-items: center;
  width: var(--knot);
  height: var(--knot);
  border-radius: 50%;
  background: var(--muted);
  color: var(--muted-foreground);
}
.knot :global(.avatar) { width: 100%; height: 100%; font-size: calc(var(--knot) * .36) }
.here .knot { outline: 2px solid var(--primary-text); outline-offset: 2px; color: var(--primary-text) }

strong { display: block; padding-inline: .2rem; font-size: .9rem; font-weight: 600; overflow-wrap: anywhere }
small { display: block; color: var(--muted-foreground) }
.here small { color: var(--primary-text) }

.is-small { --knot: 1.75rem; margin-inline: -.7rem }
.is-small li { flex: 0 0 3.25rem; gap: 0 }
