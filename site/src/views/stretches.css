header { display: flex; justify-content: space-between; align-items: baseline }
header div { display: grid; justify-items: end }
button { font-weight: 650 }
section :global(tr:has([aria-current="true"])) { --row-background: light-dark(#fdf3dc, #3a3018) }
