.controls {
  display: grid;
  grid-template-columns: minmax(0, 2.7fr) minmax(0, 1fr) minmax(0, 1.15fr);
  gap: 10px;
}

section {
  display: flex;
  flex-direction: column;
  gap: 8px;
  padding: 10px 14px 12px;
  border-radius: 14px;
  background: var(--panel);
}

h2 {
  display: flex;
  align-items: center;
  gap: 8px;
  font-size: 1.1rem;
  white-space: nowrap;
}

h2 b {
  display: grid;
  place-items: center;
  width: 1.4rem;
  height: 1.4rem;
  border-radius: 50%;
  background: var(--panel-edge);
  font: 700 0.8rem var(--font-sans);
}

.hint {
  color: var(--faint);
  font-size: 0.85rem;
  line-height: 1.35;
}

.hint strong {
  color: var(--foreground);
}

.teams,
.hauling {
  flex-flow: row wrap;
  align-items: center;
  justify-content: space-between;
}

.choices {
  display: grid;
  grid-template-columns: repeat(5, minmax(0, 1fr));
  gap: 6px;
  width: 100%;
  container-type: inline-size;
}

.team {
  display: grid;
  grid-template-columns: minmax(0, 1fr);
  align-content: start;
  gap: 1px;
  padding: 7px clamp(4px, 5cqi - 21px, 10px);
  border: 2px solid var(--panel-edge);
  border-radius: 10px;
  white-space: nowrap;
  text-align: start;
}

.team[aria-pressed="true"] {
  border-color: var(--gold);
  background: rgb(255 201 77 / 0.12);
}

/* A figure that has no room beside its label goes under it. */
.team span {
  display: flex;
  flex-wrap: wrap;
  column-gap: 0.4em;
  color: var(--faint);
  font-size: 0.85rem;
}

.team small {
  color: inherit;
  font: inherit;
}

.team b {
  margin-inline-start: auto;
  color: var(--foreground);
  font-variant-numeric: tabular-nums;
}

.team .good { color: var(--safe); }
.team .fair { color: var(--wary); }
.team .poor { color: var(--peril); }

.segmented {
  display: flex;
  background: var(--night);
  container-type: inline-size;
}

.segmented button {
  flex: auto;
  padding-inline: 2px;
}

/* Where the three tools have no room for their icons, their names are enough. */
@container (width < 215px) {
  .segmented :global(svg) { display: none; }
}

.segmented [aria-pressed="true"] {
  background: var(--panel-edge);
}

#haul {
  width: 100%;
  min-height: 44px;
  scroll-margin-bottom: 4px;
  font-size: 1.05rem;
  font-weight: 700;
}

/* What's chosen is filled in, so all of its words have to take the color that goes with the fill. */
@media (forced-colors: active) {
  .team,
  .segmented button {
    forced-color-adjust: none;
    border-color: ButtonText;
    outline-color: CanvasText;
    background: ButtonFace;
    color: ButtonText;
  }

  .team[aria-pressed="true"],
  .segmented [aria-pressed="true"] {
    border-color: Highlight;
    background: Highlight;
    color: HighlightText;
  }

  .choices .team :is(span, b) { color: inherit; }
}
