form { max-width: none }
.title-field { height: auto; padding-block: 0.5rem; font: 600 1.4rem var(--font-serif) }

.text-field {
  min-height: 24rem;
  max-height: none;
  padding: 0.75rem;
  font: 1.1rem / 1.6 var(--font-serif);
}
