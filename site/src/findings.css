section { break-inside: avoid }
header { display: flex; flex-wrap: wrap; align-items: center; justify-content: space-between; gap: .5rem }
.fit { margin-top: .35rem; font-size: .9rem }
#everyone :global(.verdict > p) { font: 1.5rem/1.3 var(--font-heading) }

/* The two cards share their rows, so that each village is level with itself in the other chart. */
.generations { display: grid; grid-template-columns: repeat(auto-fit, minmax(min(24rem, 100%), 1fr)); gap: 1rem }
.generations section { display: grid; grid-row: span 3; grid-template: subgrid / minmax(0, 1fr) }

@media print { .segmented { display: none } }
