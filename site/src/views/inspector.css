.inspector {
  display: flex;
  flex-wrap: wrap;
  align-items: center;
  gap: 0.5rem 1rem;
  min-height: 3.6rem;
  padding: 0.5rem 0.5rem 0.5rem 1rem;
  outline: none;
}

.inspector :global(.field) { display: flex; align-items: center; gap: 0.5rem; white-space: nowrap }
.inspector :global(.field .input), input[type="range"] { width: 6.5rem }
p { margin: 0 }
.last { margin-inline-start: auto }

@media print {
  .inspector { display: none }
}
