textarea {
  height: 9rem;
  field-sizing: fixed;
  font-family: ui-monospace, monospace;
  white-space: pre;
}

.spacing { display: grid; gap: 0.6rem }
.spacing p { margin: 0 }
