ol {
  display: grid;
  gap: 0.5rem;
  padding-inline-start: 1.25rem;
}

footer {
  display: flex;
  justify-content: end;
}
