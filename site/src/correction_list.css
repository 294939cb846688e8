.change, .reason { margin: 0; overflow-wrap: anywhere }
.reason { font-style: italic }
