form {
  width: min(24rem, 100%);
  min-width: min(22rem, 72vw);
}

.problem {
  color: var(--loss);
}

.remove {
  margin-inline-end: auto;
}
