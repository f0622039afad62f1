header,
hgroup,
.gauges,
.gauges p {
  display: flex;
  align-items: center;
}

header {
  flex-wrap: wrap;
  gap: 4px 24px;
}

hgroup {
  align-items: baseline;
  gap: 14px;
  margin-inline-end: auto;
}

h1 {
  color: var(--gold);
  font-size: 1.75rem;
  white-space: nowrap;
}

.crossing {
  margin: 0;
  color: var(--faint);
  font-size: 0.9rem;
}

.gauges {
  gap: 24px;
  font-size: 1.05rem;
  font-weight: 600;
}

.gauges p {
  gap: 8px;
}

.purse :global(svg) {
  color: var(--gold);
}

.buttons {
  display: flex;
}

.days {
  display: flex;
  gap: 4px;
}

.days i {
  width: 11px;
  height: 11px;
  border-radius: 50%;
  background: #bfe0f5;
  transition: background 0.5s;
}

.days .gone { background: var(--panel-edge); }
.days .today { background: var(--gold); }

@media (forced-colors: active) {
  .purse :global(svg) { color: inherit; }
}
