.ending {
  display: grid;
  grid-template-columns: minmax(0, 3fr) minmax(0, 4fr);
  align-items: start;
  gap: 10px;
}

section {
  border-radius: 14px;
  background: var(--panel);
}

.verdict {
  display: grid;
  gap: 10px;
  padding: 14px 20px 18px;
  font-size: 1.05rem;
}

h2 {
  outline: none;
  color: var(--wary);
  font: 700 1.8rem var(--font-heading);
}

.verdict button { padding-inline: 10px; font-size: 0.875rem; }
.tally { color: var(--faint); }

.delivered h2 { color: var(--gold); }
.sunk h2 { color: var(--peril); }

.margins {
  --row-background: var(--panel);
  padding: 2px 10px 8px;
}

.margins :global(td) {
  height: auto;
  padding-block: 4px;
}

.planked {
  float: inline-start;
  margin-inline-end: 6px;
  padding: 1px 5px;
  border-radius: 3px;
  background: var(--timber);
  color: var(--night);
  font-size: 0.75rem;
  font-weight: 700;
}

.gauge {
  display: flex;
  align-items: center;
  justify-content: end;
  gap: 10px;
  color: var(--safe);
  white-space: nowrap;
}

.amount { min-width: 5.6em; }

.gauge.close { color: var(--wary); }
.gauge.broken { color: var(--peril); }

.bar {
  position: relative;
  width: clamp(110px, 12vw, 190px);
  height: 14px;
  forced-color-adjust: none;
}

.bar i {
  position: absolute;
  inset: 0 auto 0 0;
  border-radius: 3px;
}

.bar .ice { background: #3f6a9c; }

.bar .borne {
  inset-block: 4px;
  background: currentColor;
}

@media (max-width: 900px) {
  .ending { grid-template-columns: minmax(0, 1fr); }
}

@media (max-width: 720px), (max-height: 500px), (max-width: 1000px) and (max-height: 600px) {
  .ending { display: contents; }

  .verdict {
    position: var(--bars);
    bottom: 0;
    gap: 6px;
    padding: 10px 12px;
    border-top: 1px solid var(--panel-edge);
    border-radius: 0;
    font-size: 0.9rem;
  }

  h2 { font-size: 1.4rem; }
  .verdict .row { --gap: 4px; }
  .verdict button { flex: auto; padding-inline: 6px; font-size: 0.8rem; }
  .bar { display: none; }
  .planked { float: none; display: block; width: fit-content; margin-inline: auto 0; padding: 0 2px; font-size: 0.6rem; }
  .margins { padding-inline: 0; }
  .margins :global(.data-table) { margin-inline: 0; padding-inline: 2px; }
  .margins :global(:is(td, th)) { padding-inline: 4px; font-size: 0.8rem; }

  /* The headings would otherwise push the margins off the side of a narrow phone. */
  .margins :global(th:not([aria-sort$="scending"]) svg) { display: none; }
}
