.transport { display: grid; grid-template-columns: 5fr 6fr; gap: 8px }
button { min-height: 42px; padding-inline: 8px; white-space: nowrap }
button[aria-pressed="false"] { background: var(--line) }
button[aria-pressed="true"] { background: var(--ink); color: var(--night) }
