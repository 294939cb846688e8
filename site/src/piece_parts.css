.piece-heading { display: grid; flex: 1; justify-items: start; min-width: 9rem }
.leaf { display: grid; flex: none; width: 2.75rem; text-align: center; line-height: 1.1 }

.leaf small {
  color: var(--muted-foreground);
  font-size: 0.7rem;
  letter-spacing: 0.06em;
  text-transform: uppercase;
}

.leaf b { font: 600 1.5rem / 1.1 var(--font-serif) }
.remark { font-size: 0.85rem; font-style: italic }
