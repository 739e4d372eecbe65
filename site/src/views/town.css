.roll { display: grid; gap: 0.5rem; margin: 0; padding: 0; list-style: none }
.roll li { display: flex; align-items: center; gap: 0.6rem; margin: 0 }

.roll div, .buildings div {
  display: grid;
  justify-items: start;
  flex: 1;
  min-width: 0;
  line-height: 1.3;
  overflow-wrap: anywhere;
}

.name { font-weight: 550; text-align: start }
.name:hover { text-decoration: underline }
label { display: flex; align-items: center; gap: 0.5rem }
.buildings:not(:has(*)) { display: none }

@media print {
  .buildings :global(.sortable-handle) { display: none }
}
