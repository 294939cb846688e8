.lead { display: grid; gap: 0.4rem; padding-block: 0.5rem; text-align: center }
.lead > * { max-width: none; margin: 0 }
.kicker { font-size: 0.8rem; font-weight: 600; letter-spacing: 0.12em; text-transform: uppercase }
h1 { font-size: clamp(2.1rem, 6vw, 4rem); line-height: 1.05 }
.deck { color: var(--foreground); font: 1.35rem / 1.35 var(--font-serif) }
.deck strong { color: var(--destructive); white-space: nowrap }

.runway {
  display: flex;
  flex-wrap: wrap;
  justify-content: center;
  gap: 0.6rem;
  margin-block: 0 1rem;
  padding: 0;
  list-style: none;
}

/* Each tile is a small front page. */
.tile {
  position: relative;
  display: flex;
  flex: 1 1 6.25rem;
  flex-direction: column;
  gap: 0.5rem;
  min-width: 0;
  max-width: 10rem;
  min-height: 10.5rem;
  margin: 0;
  padding: 0.65rem;
  border: 1px dashed var(--input);
  border-radius: 3px;
  color: var(--muted-foreground);
}

.dateline {
  display: flex;
  align-items: center;
  justify-content: space-between;
  height: 1.6rem;
  padding-bottom: 0.35rem;
  border-bottom: 3px double;
  font-size: 0.75rem;
  font-weight: 700;
  letter-spacing: 0.06em;
  text-transform: uppercase;
}

.story {
  display: -webkit-box;
  overflow: hidden;
  color: inherit;
  font: italic 1.05rem / 1.2 var(--font-serif);
  text-decoration: none;
  overflow-wrap: anywhere;
  -webkit-box-orient: vertical;
  -webkit-line-clamp: 5;
}

.story::after { content: ""; position: absolute; inset: 0 }
.tile:hover .story { text-decoration: underline }
.tile small { margin-top: auto; overflow: hidden; text-overflow: ellipsis; white-space: nowrap }

.filled {
  border: 1px solid var(--border);
  background: var(--card);
  box-shadow: 0 1px 4px rgb(0 0 0 / 0.12);
  color: var(--primary-text);
}

.filled .story { color: var(--foreground); font-style: normal; font-weight: 600 }
.first-empty { border: 1px solid; background: var(--destructive-soft); color: var(--destructive) }
.skipped { justify-content: center; border: 0; text-align: center }

@media (width < 62rem) {
  .runway { display: grid; grid-template-columns: repeat(4, 1fr) }
  .tile { max-width: none; min-height: 6rem }
}

@media (width < 34rem) { .runway { grid-template-columns: 1fr 1fr } }
