.help {
  width: min(40rem, 100vw - 1rem);
  max-width: none;
}

h2 {
  outline: none;
}

.law {
  margin: 14px 0;
  padding: 10px;
  border-radius: 10px;
  background: var(--night);
  font: 1.15rem var(--font-heading);
  text-align: center;
}

.law strong {
  color: var(--gold);
  white-space: nowrap;
}

ol {
  display: grid;
  gap: 6px;
  margin: 0;
}

.planks,
.chances {
  margin: 12px 0 0;
}

.legend {
  display: grid;
  grid-template-columns: 4.2rem 1fr;
  align-items: center;
  gap: 4px 12px;
  margin: 16px 0 4px;
}

dt {
  border-radius: 6px;
  background: #2b6a9a;
  color: white;
  font-weight: 700;
  text-align: center;
}

dd { margin: 0; }
.drilled { background: #cfe9f5; color: var(--night); }
.timber { background: var(--timber); color: var(--night); }
.odds { background: var(--gold); color: var(--night); }
.word { background: var(--panel-edge); }
