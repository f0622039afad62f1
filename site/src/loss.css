/* It stays in sight even where the controls that it heads are off the screen. */
.loss {
  position: sticky;
  bottom: 0;
  display: flex;
  align-items: center;
  justify-content: center;
  gap: 10px;
  padding: 3px 8px;
  border: 1px solid var(--wary);
  border-radius: 10px;
  background: var(--night);
  font-size: 0.85rem;
  line-height: 1.3;
}

button {
  flex: none;
}
