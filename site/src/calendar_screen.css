h2 { margin-block: 1.75rem 0.5rem; font-size: 1.2rem }
h2:first-child { margin-top: 0 }
.issues { margin: 0; padding: 0; border-top: 1px solid var(--foreground); list-style: none }

.issues li {
  display: flex;
  flex-wrap: wrap;
  align-items: center;
  gap: 0.25rem 0.75rem;
  margin: 0;
  padding: 0.6rem 0.5rem;
  border-bottom: 1px solid var(--border);
}

.nothing { display: grid; flex: 1; min-width: 9rem }
.nothing .headline { font-style: italic; font-weight: normal }
.gap { background: color-mix(in oklab, var(--destructive-soft) 55%, transparent) }
.gap .headline { color: var(--destructive) }
