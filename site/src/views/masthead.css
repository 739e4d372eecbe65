header {
  display: flex;
  flex-wrap: wrap;
  align-items: center;
  gap: 0.25rem 0.6rem;
  min-height: 3.5rem;
  padding-block: 0.4rem;
}

h1 { margin: 0; font-size: 1.2rem }

.name {
  flex: 1 1 6rem;
  width: auto;
  min-width: 0;
  max-width: 20rem;
  background: none;
  box-shadow: none;
  color: var(--muted-foreground);
  font-size: 1.05rem;
}

.name:not(:hover, :focus) { border-color: transparent }
.row { --gap: 0.1rem; margin-inline-start: auto }
.alert { margin-block: 0 0.75rem }

@media (max-width: 40rem) {
  h1 { font-size: 1rem }
  .name { font-size: 0.9rem }
  .row { width: 100%; justify-content: space-between }
}

@media print {
  .row { display: none }
}
