.year {
  display: grid;
  grid-template-columns: repeat(12, minmax(0, 1fr));
  gap: 3px;
  margin: 0;
  padding: 0;
  list-style: none;
  font-size: 0.8rem;
  line-height: 1.3;
  text-align: center;
  white-space: nowrap;
}
.year li { position: relative; padding-block: 0.3rem; border-radius: 6px; print-color-adjust: exact }
.mark { display: grid; place-items: center; height: 1.3em }
.cover-whole { background: var(--yes); color: var(--on-yes) }
.cover-part { background: var(--yes-soft); box-shadow: inset 0 0 0 1px var(--yes) }
.cover-nothing { background: var(--muted); color: var(--muted-foreground) }

.brief { width: min(20rem, 100%); min-width: 13rem; gap: 2px }

@media (width < 40rem) {
  .year:not(.brief) { grid-template-columns: repeat(6, minmax(0, 1fr)) }
}
