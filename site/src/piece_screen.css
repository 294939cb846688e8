article { --gap: 1.25rem; overflow-wrap: anywhere }
h1 { font-size: 2.25rem; line-height: 1.15 }
hgroup { padding-bottom: 1rem; border-bottom: 3px double var(--input) }
.manuscript { max-width: 42rem; font: 1.15rem / 1.65 var(--font-serif); white-space: pre-wrap }
