header,
hgroup,
.gauges,
.gauges p {
  display: flex;
  align-items: center;
}

header {
  flex-wrap: wrap;
  gap: 4px 24px;
}

hgroup {
  align-items: baseline;
  gap: 14px;
  margin-inline-end: auto;
}

h1 {
  color: var(--gold);
  font-size: 1.75rem;
  white-space: nowrap;
}

.crossing {
  margin: 0;
  color: var(--faint);
  font-size: 0.9rem;
}

.gauges {
  gap: 24px;
  font-size: 1.05rem;
  font-weight: 600;
}

.gauges p {
  gap: 8px;
}

.purse :global(svg) {
  color: var(--gold);
}

.buttons {
  display: flex;
}

.days {
  display: flex;
  gap: 4px;
}

.days i {
  width: 11px;
  height: 11px;
  border-radius: 50%;
  background: #bfe0f5;
  transition: background 0.5s;
}

.days .gone { background: var(--panel-edge); }
.days .today { background: var(--gold); }

@media (max-width: 1150px) {
  .buttons span { display: none; }
}

@media (max-width: 720px), (max-height: 500px), (max-width: 1000px) and (max-height: 600px) {
  /* The title scrolls away, and the day and the coins stay. */
  header {
    position: var(--bars);
    top: -1.75rem;
    z-index: 1;
    background: var(--night);
    gap: 2px 8px;
    padding: 0 10px;
  }

  hgroup { flex: 1 0 100%; justify-content: space-between; gap: 6px; }
  h1 { font-size: 1.3rem; }
  .crossing { font-size: 0.72rem; }
  .gauges { gap: 14px; margin-inline-end: auto; font-size: 0.9rem; }
  .days { display: none; }
}

@media (forced-colors: active) {
  .purse :global(svg) { color: inherit; }
}
