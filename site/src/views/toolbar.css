.toolbar { display: flex; flex-wrap: wrap; align-items: center; gap: 0.4rem; padding: 0.5rem }
.row { --gap: 0.2rem; margin-inline-start: auto }
.tools button[aria-pressed="true"] { background: var(--primary); color: var(--primary-foreground) }

@media (max-width: 40rem) {
  .tools { display: grid; grid-template-columns: repeat(6, 1fr); width: 100%; height: auto }

  .tools button {
    flex-direction: column;
    gap: 0.1rem;
    height: auto;
    padding: 0.35rem 0;
    font-size: 0.75rem;
  }
}

@media print {
  .toolbar { display: none }
}
