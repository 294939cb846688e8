.change, .reason { margin: 0; overflow-wrap: anywhere }
.reason { font-style: italic }
section { margin-top: 2.5rem }
