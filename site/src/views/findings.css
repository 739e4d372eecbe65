.findings { display: grid; gap: 0.6rem; margin: 0; padding: 0; list-style: none; outline: none }
.findings li { display: flex; align-items: center; gap: 0.6rem; margin: 0 }
.findings div { display: grid; flex: 1; min-width: 0; line-height: 1.3; overflow-wrap: anywhere }
.findings strong { font-weight: 550 }
