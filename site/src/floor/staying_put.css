.pinned { position: fixed; left: var(--left); top: var(--top); width: var(--width) }

/* These are the windows where ../app.css puts the panel right under the plan. */
@media screen and (min-width: 1001px), screen and (min-width: 641px) and (orientation: landscape) {
  #panel-room { min-height: var(--room) }
}
