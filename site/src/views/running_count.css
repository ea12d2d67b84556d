/* On a phone, the hands need the room more than the building does. */
@media (max-width: 34rem) {
  .scene :global(.sky) { display: none; }
}
