.note {
  overflow-wrap: anywhere;
}
