/* On a phone, the buttons close up to stay on one line. */
@media (max-width: 500px) {
  .row { --gap: 0px }
  .row > :global(button:not(.icon)) { gap: 5px; padding-inline: 6px }
}
