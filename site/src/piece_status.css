.note { white-space: pre-wrap; overflow-wrap: anywhere }

.return-note {
  padding: 0.75rem 1rem;
  border-inline-start: 3px solid var(--destructive);
  background: var(--destructive-soft);
}

.history {
  display: grid;
  gap: 0.9rem;
  margin: 0.75rem 0.5rem;
  padding: 0;
  border-inline-start: 1px solid var(--border);
  list-style: none;
}

.history li { position: relative; margin: 0; padding-inline-start: 1rem }

.history li::before {
  content: "";
  position: absolute;
  inset-block-start: 0.5em;
  inset-inline-start: -4px;
  width: 7px;
  height: 7px;
  border-radius: 50%;
  background: var(--input);
}

.history li > * { margin: 0 }
