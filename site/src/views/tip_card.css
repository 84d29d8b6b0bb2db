section {
  display: flex;
  flex-wrap: wrap;
  align-items: center;
  gap: 6px 16px;
  padding: 8px 12px;
  border-color: var(--gold);
  outline: none;
  font-size: 0.88rem;
  scroll-margin-block: 6px;
}

#tip-words { display: grid; flex: 1 1 20em; gap: 3px }
p { margin: 0; line-height: 1.3 }
.trouble { color: var(--dim) }
.proposal { color: var(--buoy); font-weight: 600 }
footer { display: flex; gap: 6px; margin-inline-start: auto }
