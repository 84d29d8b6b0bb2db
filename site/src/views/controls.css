section { display: grid; gap: 6px; outline: none }
.settings { display: grid; grid-template-columns: auto 1fr; align-items: center; gap: 10px; padding: 5px 10px }

.letter {
  display: grid;
  place-items: center;
  width: 26px;
  height: 26px;
  border-radius: 50%;
  background: var(--buoy);
  color: var(--night);
  font-weight: 700;
}

#helped { margin: 0; color: var(--dim); font-size: 0.82rem; line-height: 1.35 }
#helped :global(svg) { display: inline; vertical-align: -0.15em }
