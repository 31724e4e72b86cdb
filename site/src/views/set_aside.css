/* This line is what tells two groups of one name apart, so it's never cut short. */
small {
  overflow-wrap: anywhere;
  white-space: normal;
}
