.consequences { --gap: 0.5rem; overflow-wrap: anywhere }
.consequences :is(p, ul) { margin: 0 }
