.dice {
  display: flex;
  gap: 5px;
}

svg,
span {
  width: 30px;
  height: 30px;
}

span {
  display: grid;
  place-items: center;
  border: 1.5px dashed var(--faint);
  border-radius: 6px;
  color: var(--faint);
}

rect { fill: #fbf6ea; }
circle { fill: var(--night); }

@media (prefers-reduced-motion: no-preference) {
  svg { animation: tumble 0.7s ease-out; }
}

@keyframes tumble {
  from { transform: translate(-30px, -46px) rotate(-500deg) scale(1.5); }
  55% { transform: rotate(-80deg); }
  75% { transform: translateY(-8px) rotate(-20deg); }
}

/* On a white page, the dice would run together. */
@media (forced-colors: active) {
  svg { outline: 1px solid CanvasText; border-radius: 6px; }
}
