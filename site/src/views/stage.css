.room { container-type: size; display: grid; place-items: center; min-height: 0 }

#stage {
  position: relative;
  width: min(100cqw, 100cqh * var(--ratio));
  outline: none;
}

#towel { display: block; border-radius: 12px; width: 100%; height: auto; overflow: visible; touch-action: none; user-select: none; cursor: grab }
#towel:active { cursor: grabbing }
#towel:not(:focus-visible), #towel.pointed-at { outline: none }

.fold {
  position: absolute;
  translate: -50% -50%;
  display: grid;
  place-items: center;
  width: clamp(1.75rem, 7cqmin, 2.25rem);
  min-height: 0;
  aspect-ratio: 1;
  padding: 0;
  border-radius: 50%;
  color: var(--paper);
  background: rgb(0 0 0 / 0.28);
}

.fold:hover, .fold:focus-visible { color: var(--ink); background: var(--brass) }
.from-top { rotate: 90deg }
.from-right { rotate: 180deg }
.from-bottom { rotate: 270deg }

/* An arrow is either in plain sight or out of the pointer's reach, so it doesn't fade. The keyboard keeps it. */
.moving .fold { opacity: 0; pointer-events: none }

.hinted { color: var(--ink); background: var(--brass); animation: beckon 1.2s infinite }

@keyframes beckon {
  from { box-shadow: 0 0 0 0 var(--brass) }
  to { box-shadow: 0 0 0 0.9rem transparent }
}

@media (forced-colors: active) {
  .hinted { color: HighlightText; background: Highlight }
}
