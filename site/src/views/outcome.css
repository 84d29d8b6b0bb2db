/* It always has room for two lines, so that the sliders stay put when its words change. */
.outcome {
  display: flex;
  align-items: center;
  justify-content: space-between;
  gap: 8px;
  min-height: 50px;
  padding: 4px 12px;
  border-radius: 10px;
  outline: none;
  background: var(--panel);
  color: var(--dim);
  font-size: 0.88rem;
  transition: background 0.4s;
}

p { margin: 0; line-height: 1.3 }
.won { background: var(--gold); color: var(--night); font-weight: 600 }
.won button { border: 0; background: var(--night); color: var(--gold) }
.lost { color: var(--bad) }
