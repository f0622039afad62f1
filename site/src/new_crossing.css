fieldset {
  display: grid;
  gap: 6px;
}

.bell {
  display: flex;
  align-items: center;
  gap: 12px;
  width: 100%;
  padding: 8px 12px;
  border: 2px solid var(--panel-edge);
  border-radius: 10px;
  cursor: pointer;
}

.bell:has(:checked) {
  border-color: var(--gold);
}

.bell span {
  display: grid;
  flex: 1;
}

@media (forced-colors: active) {
  .bell {
    forced-color-adjust: none;
    border-color: CanvasText;
    color: CanvasText;
  }

  .bell:has(:checked) {
    border-color: Highlight;
    background: Highlight;
    color: HighlightText;
  }

  .bell small { color: inherit; }
  .bell input { forced-color-adjust: auto; outline-color: currentColor; }
}
