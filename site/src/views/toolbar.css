section { display: grid; gap: 6px; outline: none }
.tools { display: flex; align-items: center; gap: 4px }
.tools .end { margin-inline-start: auto }

/* Two lines of this are no higher than the buttons, so it doesn't push the chart down. */
#kept { margin: 0; color: var(--dim); font-size: 0.82rem; line-height: 1 }
#kept ~ button { flex: none; align-self: start }
.moor, .full { width: 7.5em; font-size: 0.87rem }
.full { color: var(--dim); text-align: center }
.moor { border: 1px dashed var(--buoy); background: none; color: var(--buoy) }

/* If the row overflowed, Undo would move as Haul in came and went. */
@media (max-width: 360px) { .tools button { padding-inline: 4px } }
