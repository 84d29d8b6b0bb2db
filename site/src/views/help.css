.guide { width: min(36rem, 100% - 2rem) }
h2 { outline: none; color: var(--gold); font-size: 1.4rem; font-weight: 500 }
ol { display: grid; gap: 8px; padding-inline-start: 1.3em }
footer { display: flex; flex-wrap: wrap; justify-content: end; gap: 8px }
