textarea {
  height: 9rem;
  field-sizing: fixed;
  font-family: ui-monospace, monospace;
  white-space: pre;
}
