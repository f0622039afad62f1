.ending {
  display: grid;
  grid-template-columns: minmax(0, 3fr) minmax(0, 4fr);
  align-items: start;
  gap: 10px;
}

section {
  border-radius: 14px;
  background: var(--panel);
}

.verdict {
  display: grid;
  gap: 10px;
  padding: 14px 20px 18px;
  font-size: 1.05rem;
}

h2 {
  outline: none;
  color: var(--wary);
  font: 700 1.8rem var(--font-heading);
}

.verdict button { padding-inline: 10px; font-size: 0.875rem; }
.tally { color: var(--faint); }

.delivered h2 { color: var(--gold); }
.sunk h2 { color: var(--peril); }

.margins {
  --row-background: var(--panel);
  padding: 2px 10px 8px;
}

.margins :global(td) {
  height: auto;
  padding-block: 4px;
}

.planked {
  float: inline-start;
  margin-inline-end: 6px;
  padding: 1px 5px;
  border-radius: 3px;
  background: var(--timber);
  color: var(--night);
  font-size: 0.75rem;
  font-weight: 700;
}

.gauge {
  display: flex;
  align-items: center;
  justify-content: end;
  gap: 10px;
  color: var(--safe);
  white-space: nowrap;
}

.amount { min-width: 5.6em; }

.gauge.close { color: var(--wary); }
.gauge.broken { color: var(--peril); }

.bar {
  position: relative;
  width: clamp(110px, 12vw, 190px);
  height: 14px;
  forced-color-adjust: none;
}

.bar i {
  position: absolute;
  inset: 0 auto 0 0;
  border-radius: 3px;
}

.bar .ice { background: #3f6a9c; }

.bar .borne {
  inset-block: 4px;
  background: currentColor;
}
