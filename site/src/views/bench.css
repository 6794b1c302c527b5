/* rooms.stet counts on the verdict's column here, on the padding of .plan and figure, and on the
   gap in .measured. */
.bench {
  display: grid;
  grid-template: "header verdict" auto "plan verdict" 1fr / minmax(0, 1fr) 18.5rem;
  min-height: 27rem;
  border: 1px solid var(--border);
  border-radius: 0.75rem;
  background: var(--card);
}

header {
  display: flex;
  grid-area: header;
  gap: 0.75rem;
  align-items: center;
  min-height: 3.9rem;
  padding: 1rem 1.25rem 0;
}

hgroup { flex: 1; min-width: 0; gap: 0; overflow-wrap: anywhere; }
h2 { font: 600 1.3rem/1.2 var(--font-heading); }

.plan {
  display: flex;
  grid-area: plan;
  flex-direction: column;
  gap: 0.9rem;
  padding: 0.75rem 1.25rem 1.25rem;
}

.options { display: flex; flex-wrap: wrap; gap: 0.4rem; }
.options small { color: var(--muted-foreground); }

/* rooms.stet counts on this --tallest, and on the one for a figure with partners. */
figure {
  --tallest: 16rem;
  margin: auto 0;
  padding: 0.6rem 0 0 0.5rem;
}

.measured {
  display: grid;
  grid-template-columns: minmax(0, calc(var(--tallest) * var(--ratio))) auto;
  gap: 0.6rem;
  justify-content: center;
}

.measured:has(:global(.leader)) { row-gap: 1.4rem; margin-top: 0.6rem; }
.plan:has(.partners) figure { --tallest: 11rem; }
.parts { margin: 0.6rem 0 0; font-size: 0.82rem; text-align: center; }

/* A measurement has a line on each side of it, as on a workshop drawing. */
.measure {
  display: flex;
  gap: 0.4rem;
  align-items: center;
  justify-content: center;
  color: var(--muted-foreground);
  font-size: 0.78rem;
  line-height: 1;
  white-space: nowrap;
}

.measure::before, .measure::after {
  content: "";
  flex: 1;
  block-size: 9px;
  background: linear-gradient(var(--input) 0 0) center / 100% 1px no-repeat;
}

.measure::before { border-inline-start: 1px solid var(--input); }
.measure::after { border-inline-end: 1px solid var(--input); }
.across { writing-mode: vertical-rl; }
.across::before, .across::after { background-size: 1px 100%; }

.partners {
  display: grid;
  gap: 0.75rem;
  margin: 0;
  padding: 0.9rem 0 0;
  border-top: 1px dashed var(--input);
  list-style: none;
  font-size: 0.82rem;
}

.partners li {
  --tallest: 5.5rem;
  display: grid;
  grid-template-columns: minmax(0, 2fr) minmax(0, 3fr);
  gap: 1rem;
  align-items: center;
  margin: 0;
}

.partners b { color: var(--primary-text); }

/* On a phone, the decision comes straight after the drawing, and the cuts go last.
   rooms.stet counts on this width, and on this padding. */
@media (width < 50rem) {
  .bench {
    display: flex;
    flex-direction: column;
    gap: 0.75rem;
    min-height: 0;
    padding-bottom: 0.75rem;
  }

  .plan { display: contents; }
  header, .plan > *, .plan > :global(.cuts) { padding-inline: 0.85rem; }
  h2 { font-size: 1.1rem; }
  .plan > :global(.cuts) { order: 1; }
}
