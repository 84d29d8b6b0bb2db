section { display: grid; gap: 8px }
header { display: flex; align-items: center }
h2 { margin: 0 auto 0 0; font-size: 1.45rem; font-weight: 500; color: var(--gold) }

/* Previous stays put, even if a long number takes the title on to a second line. */
header > :global(button) { flex: none; align-self: start }

p { margin: 0; line-height: 1.45 }
dl { display: grid; grid-template-columns: auto 1fr; align-items: center; gap: 4px 10px; margin: 0 }
dt { color: var(--dim); font-size: 0.82rem; font-weight: 400 }
dd { display: flex; flex-wrap: wrap; gap: 3px; margin: 0 }

.note {
  padding: 0 7px;
  border-radius: 10px;
  background: color-mix(in srgb, var(--note) 16%, transparent);
  color: var(--note);
  font-size: 0.8rem;
}
