.scroller {
  --names: 17rem;
  overflow-x: auto;
  border: 1px solid var(--border);
  border-radius: var(--radius);
  background: var(--card);
  isolation: isolate;
}

@media (width < 40rem) { .scroller { --names: 9.5rem } }

.chart { position: relative; padding-block: 0 0.75rem }
.axis { position: absolute; inset: 0 0 0 var(--names) }
.tick { position: absolute; inset-block: 2.75rem 0; border-left: 1px solid var(--border) }

.tick span {
  position: absolute;
  bottom: 100%;
  width: 3.5rem;
  padding-bottom: 0.3rem;
  font-size: 0.8rem;
  font-weight: 600;
  line-height: 1.2;
  text-align: center;
  translate: -50%;
}

.gap { border-left: 1px dashed; color: var(--destructive) }

.lane { display: flex }

.name {
  position: sticky;
  left: 0;
  z-index: 1;
  display: grid;
  flex: none;
  width: var(--names);
  padding: 0.3rem 1rem;
  background: var(--card);
}

.name .headline { font-size: 1rem }

h2.name {
  margin: 0;
  padding-block: 1.3rem 0.6rem;
  color: var(--muted-foreground);
  font-size: 0.75rem;
  letter-spacing: 0.1em;
  text-transform: uppercase;
}

.track { position: relative; flex: 1 }
.bar, .dot { position: absolute; top: calc(50% - 0.75rem); height: 1.5rem; border-radius: 0.75rem }

/* The margins make a window of a single day as wide as a dot. */
.bar {
  margin-inline: -0.75rem;
  background: color-mix(in oklab, var(--primary-text) 25%, transparent);
}

.at-risk {
  border: 1px solid var(--warning-mark);
  background: color-mix(in oklab, var(--warning-mark) 30%, transparent);
}

.unfinished {
  border: 1px dashed var(--input);
  background: color-mix(in oklab, var(--input) 10%, transparent);
}

.dot {
  display: grid;
  place-items: center;
  width: 1.5rem;
  background: var(--primary);
  color: var(--primary-foreground);
  translate: -50%;
  pointer-events: none;
}

/* The window lasts beyond the calendar. */
.runs-on { margin-right: 0; border-right: 0; border-radius: 0.75rem 0 0 0.75rem }
