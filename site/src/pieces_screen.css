.excerpt {
  margin: 0.15rem 0 0.4rem;
  color: var(--muted-foreground);
  font: 0.95rem / 1.4 var(--font-serif);
  white-space: normal;
  overflow-wrap: anywhere;
}

.excerpt mark { font-weight: 600 }
.headline:has(+ .excerpt) { display: block; margin-top: 0.4rem }
