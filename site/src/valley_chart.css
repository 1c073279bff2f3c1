/* The first two colors differ in lightness too, so they can be told apart on newsprint. */
.swatch, .segment { --fill: #cfcac0; --ink: #24211c; background: var(--fill); color: var(--ink) }
.rank-0, .side-first { --fill: #1f7385; --ink: #fff }
.rank-1, .side-second { --fill: #eba743 }
.rank-2 { --fill: #8d5a9e; --ink: #fff }
.rank-3 { --fill: #9cc27a }
.rank-4 { --fill: #b5483f; --ink: #fff }

.chart, .legend { margin: 0; padding: 0; list-style: none; print-color-adjust: exact }
.legend { display: flex; flex-wrap: wrap; gap: .25rem 1.25rem; overflow-wrap: anywhere }
.legend li { display: flex; align-items: center; gap: .4rem; margin: 0 }
.swatch { flex: none; width: .9rem; height: .9rem; border-radius: 3px }

.chart { display: grid; grid-template-columns: fit-content(42%) 2rem minmax(0, 1fr) }

.chart li {
  position: relative;
  display: grid;
  grid-column: 1 / -1;
  grid-template-columns: subgrid;
  align-items: center;
  min-height: 2.9rem;
  margin: 0;
  padding-inline: .75rem;
}

.side-first, .side-second { background: color-mix(in srgb, var(--fill) 12%, transparent) }
.village { font-size: .9rem; line-height: 1.15; text-align: end; overflow-wrap: anywhere }

/* Each village is a dot on the river, which runs down through the rows. */
.river {
  align-self: stretch;
  background:
    radial-gradient(circle, var(--card) 3px, var(--river) 4px 5.5px, transparent 6.5px),
    linear-gradient(var(--river) 0 0) center / 3px 100% no-repeat;
}

.bar { display: flex; align-items: center }

/* However small its count, a segment can be seen. In a full bar the others shrink to make room.
   Its last pixel parts it from the next, unless that would leave it under 3 pixels of color. */
.segment {
  container: segment / inline-size;
  overflow: hidden;
  min-width: 3px;
  height: 1.5rem;
  border-radius: 3px;
  background-image: linear-gradient(to right, transparent max(3px, 100% - 1px), var(--card) 0);
  font: 600 .8rem/1.5rem var(--font-sans);
  text-align: center;
  white-space: nowrap;
}

/* A clipped 12 would read as 1, so a thin segment leaves its count to the tooltip. */
@container segment (width < .5rem) { .count { display: none } }
@container segment (width < 1rem) { .count.long { display: none } }

/* A bar's counts may lie over the next bar, which still has to take a tap. */
:global(.tapped) { overflow-wrap: anywhere; pointer-events: none }

.line {
  position: absolute;
  inset: auto 0 -1px;
  z-index: 1;
  display: flex;
  align-items: center;
  justify-content: end;
  gap: .25rem;
  height: 0;
  border-top: 2px solid var(--foreground);
}

.line.tied { border-top-style: dashed }

.line span {
  overflow: hidden;
  margin-top: -2px;
  padding-inline: .6rem;
  border-radius: 1rem;
  color: var(--background);
  background: var(--foreground);
  font: 600 .75rem/1.2rem var(--font-sans);
  text-overflow: ellipsis;
  white-space: nowrap;
}

/* On a phone each name goes above its bar, which can then have the whole width. */
@media (max-width: 32rem) {
  .chart { grid-template-columns: 1.75rem minmax(0, 1fr) }
  .chart li { padding: .55rem .5rem .8rem 0 }
  .river { grid-area: 1 / 1 / 3; margin-block: -.55rem -.8rem }
  .village { margin-bottom: .2rem; text-align: start }
}
