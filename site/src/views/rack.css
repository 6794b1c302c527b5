.rack { --height: 6rem; display: flex; gap: 0.5rem; min-width: 0; }
.bay { display: flex; flex: 1 1 auto; flex-direction: column; min-width: 6.2rem; }

ul {
  display: flex;
  flex: 1;
  align-items: flex-end;
  min-height: calc(var(--height) + 2rem);
  margin: 0;
  padding: 0 0.4rem;
  overflow-x: auto;
  scrollbar-width: thin;
  list-style: none;
  border-radius: 0.5rem 0.5rem 0 0;
  background: var(--wall);
}

.bay-reserved ul { background: color-mix(in oklab, var(--success-mark) 16%, var(--wall)); }

.bay-scrap ul {
  background: linear-gradient(transparent 20%, color-mix(in oklab, var(--ember) 38%, transparent)), var(--wall);
}

/* The heading is the shelf that the planks stand on. */
h2 {
  margin: 0;
  padding: 0.25rem 0.65rem;
  border-radius: 0 0 0.3rem 0.3rem;
  background: var(--beam);
  color: #f8eedd;
  font: 600 0.72rem/1.4 var(--font-sans);
  letter-spacing: 0.06em;
  text-transform: uppercase;
  white-space: nowrap;
}

h2 span { margin-inline-start: 0.2rem; color: #e2c08d; }

.plank {
  display: flex;
  flex-direction: column;
  align-items: center;
  gap: 0.3rem;
  padding: 0.3rem 0.22rem 0;
  background: none;
}

.timber {
  --grain: url(./grain-upright.svg);
  display: grid;
  place-items: end center;
  width: max(1.3rem, var(--wide) * var(--height));
  height: max(1.3rem, var(--tall) * var(--height));
  border-radius: 2px 2px 0 0;
  box-shadow: inset 0 0 0 1px var(--wood-edge);
  color: var(--wood-ink);
  font: 700 0.72rem/1.3rem var(--font-sans);
}

.plank:hover .timber { filter: brightness(1.06); }

.plank[aria-pressed="true"] .timber {
  box-shadow: 0 0 0 2px var(--background), 0 0 0 4px var(--primary);
}

.tag {
  padding: 0 0.3rem;
  border: 1px solid var(--primary);
  border-radius: 0.6rem;
  background: var(--primary);
  color: var(--primary-foreground);
  font: 600 0.68rem/1.35 var(--font-sans);
  white-space: nowrap;
}

.tag.shared { border-style: dashed; background: var(--card); color: var(--primary-text); }

.bay-queue:has(li:nth-child(8)) { min-width: 40%; }

@media (width < 44rem) {
  .rack { --height: 2.2rem; display: grid; grid-template-columns: repeat(3, minmax(0, 1fr)); }
  .bay { min-width: 0; }
  .bay-queue { --height: 3.6rem; grid-column: 1 / -1; }
  ul { min-height: calc(var(--height) + 0.6rem); }
  h2 { padding-inline: 0.45rem; font-size: 0.66rem; }
}
