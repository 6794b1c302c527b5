.board {
  position: relative;
  aspect-ratio: var(--ratio);
  width: min(100%, var(--tallest, 20rem) * var(--ratio));
  min-width: 2px;
  min-height: 2px;
  border-radius: 2px;
  box-shadow: 0 0 0 1px var(--wood-edge), 0 3px 0 1px var(--wood-edge);
  color: var(--wood-ink);
}

/* Whatever isn't a part is hatched as waste. */
.has-parts::before {
  content: "";
  position: absolute;
  inset: 0;
  background: repeating-linear-gradient(135deg, #4a2c0f2e 0 1px, #fffaf073 1px 7px);
}

.board > div { position: absolute; }

.part {
  display: grid;
  place-items: center;
  overflow: hidden;
  outline: 1px solid var(--wood-edge);
  outline-offset: -1px;
}

.part span { display: flex; flex-direction: column; line-height: 1.2; text-align: center; }
.part b, .part small { display: block; white-space: nowrap; text-overflow: ellipsis; }
.part b { overflow: hidden; }
.part small { color: inherit; font-variant-numeric: tabular-nums; }

.cut { min-width: 1px; min-height: 1px; background: var(--cut-color, #3b2410); }
.cut.lit { z-index: 2; background: var(--ember); box-shadow: 0 0 0 1.5px var(--ember); }
.lit-panel { z-index: 1; background: #ffffff40; outline: 2px dashed var(--ember); }

.cut i {
  position: absolute;
  z-index: 3;
  display: grid;
  place-items: center;
  translate: -50% -50%;
  border-radius: 50%;
  background: #3b2410;
  color: #fff;
  font: 600 1em/1 var(--font-sans);
}

.lit i { background: var(--ember); }

/* ---- An arranged drawing, which numbers every cut

   arranging.stet has found room for everything here, on a board of --length pixels. One of those is
   now --step long. Letters and numbers never grow by more than that, so they keep their distance.
   It counts on the sizes below that are in --px. */
.arranged { container-type: inline-size; }
.arranged > div { --step: calc(100cqw / var(--length)); --px: min(var(--step), 0.075rem); }
.board.crowded { width: calc(var(--length) * 0.0625rem); }

.arranged .part span {
  align-items: stretch;
  justify-content: center;
  width: calc(var(--length) * var(--step));
  font-size: calc(11 * var(--px));
}

.arranged .part small { flex: none; font-size: calc(10 * var(--px)); }
.arranged .part span:not(.stacked) { line-height: 1; }
.arranged .part .in_a_row { flex-direction: row; gap: 0.4em; align-items: baseline; }
.arranged .part .terse em { font-size: 0; }
.arranged .part .upright { width: auto; writing-mode: vertical-rl; }
.arranged .part :is(.size_only, .upright) b, .arranged .part .blank { display: none; }

.arranged .cut i {
  left: calc(50% + var(--x) * var(--step));
  top: calc(50% + var(--y) * var(--step));
  width: calc(15 * var(--px));
  height: calc(15 * var(--px));
  font-size: calc(10 * var(--px));
}

/* It runs from a dot on the cut to its number. */
.leader {
  position: absolute;
  z-index: 2;
  left: 50%;
  top: calc(50% - 2.5px);
  width: calc(var(--length) * var(--step));
  height: 5px;
  transform-origin: left;
  background: linear-gradient(var(--ember) 0 0) center / 100% 1px no-repeat;
}

.leader::before {
  content: "";
  position: absolute;
  left: -2.5px;
  width: 5px;
  height: 5px;
  border-radius: 50%;
  background: var(--ember);
}

/* ---- An unarranged drawing, which numbers only the cut that's lit

   With no numbers to keep clear of, each label goes by the size of its own part. */
.unarranged .part { container: part / size; }
.unarranged .part span { max-width: 94cqw; font-size: 0.8rem; }
.unarranged .part small { overflow: hidden; font-size: 0.9em; }

@container part (height < 34px) {
  .unarranged .part span { flex-direction: row; gap: 0.5em; align-items: baseline; font-size: 0.68rem; }
  .unarranged .part small { flex: none; }
}

@container part (height < 34px) and (width < 120px) {
  .unarranged .part small { font-size: 0; }
}

@container part (width < 110px) {
  .unarranged .part em { font-size: 0; }
}

@container part (width < 90px) {
  .unarranged .part span { font-size: 0.68rem; }
}

@container part (width < 56px) and (height > 56px) {
  .unarranged .part span { writing-mode: vertical-rl; max-width: none; max-height: 94cqh; }
}

@container part (width < 28px) {
  .unarranged .part small { font-size: 0; }
}

@container part (height < 12px) or (width < 14px) or ((width < 48px) and (height <= 56px)) {
  .unarranged .part span { font-size: 0; }
}

.unarranged .cut i { width: 1.15rem; height: 1.15rem; font-size: 0.68rem; }
.unarranged .rip i { top: 50%; }
.unarranged .crosscut i { left: 50%; }
