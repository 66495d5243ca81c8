/* With its tag, this outweighs the `font` that a screen gives to its words. */
button.stray,
span.stray {
  font-style: italic;
}
