@import "stet/look";

/* Blue-black ink on warm paper. Red is kept for empty dates, and amber for pieces at risk. */
@palette { color: #27508f; gray: warm }

:root {
  --font-serif: "Iowan Old Style", Charter, "Bitstream Charter", "Sitka Text", Cambria, Georgia, serif;
  --font-heading: var(--font-serif);
  --radius: 6px;
  --background: light-dark(#fdfbf7, #161412);
}

nav .badge {
  justify-content: center;
  min-width: 1.15rem;
  border-radius: 1rem;
  background: var(--primary);
  color: var(--primary-foreground);
}

.list > li { column-gap: 0.75rem }
.brand { font-family: var(--font-serif); font-size: 1.15rem; line-height: 1 }

.account-menu .wide-only {
  max-width: 10rem;
  overflow: hidden;
  text-overflow: ellipsis;
  white-space: nowrap;
}

/* On a tablet the links are still in the top bar, which leaves room only for icons beside them. */
@media (48rem <= width < 72rem) {
  .shell > header :is(.brand span, .wide-only) { display: none }
}

.headline {
  color: var(--foreground);
  font: 600 1.08rem / 1.3 var(--font-serif);
  text-decoration: none;
  overflow-wrap: anywhere;
}

a.headline:hover { color: var(--primary-text); text-decoration: underline }

/* A manuscript, with a margin beside it for dates and decisions. */
.with-margin {
  display: grid;
  grid-template-columns: minmax(0, 1fr) 20rem;
  gap: 1.5rem 3rem;
  align-items: start;
}

@media (width < 52rem) { .with-margin { grid-template-columns: minmax(0, 1fr) } }

/* A sentence that asks for something, with the button that does it. */
.callout {
  display: flex;
  flex-wrap: wrap;
  align-items: center;
  justify-content: space-between;
  gap: 0.5rem 1rem;
  padding: 0.75rem 1rem;
  border-radius: var(--radius);
  background: var(--selected);
}

.callout > p { margin: 0 }
.callout.warning { background: var(--warning-soft) }

/* A question may quote a title that's one long word. */
[role=alertdialog] { overflow-wrap: anywhere }

.changes { font: 1.15rem / 1.65 var(--font-serif) }

/* Signing in */
.lobby { max-width: 28rem; padding-top: 12vh }

.lobby .brand {
  display: flex;
  align-items: center;
  justify-content: center;
  gap: 0.5rem;
  font-size: 1.8rem;
  font-weight: 700;
  text-decoration: none;
}

.tagline {
  color: var(--muted-foreground);
  font: italic 1.1rem var(--font-serif);
  text-align: center;
}

.sign-in { width: 100%; max-width: 24rem; margin-inline: auto }
.signed-out { visibility: hidden }
.sign-in-again { width: 26rem; border: 0; background: none; box-shadow: none }
.sign-in-again[open] { display: grid; gap: 1rem }
.sign-in-again > .row { order: -1 }
.sign-in-again::backdrop { background: var(--background) }
fieldset[name=code] { display: contents }
