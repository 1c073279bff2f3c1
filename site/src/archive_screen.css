.archive { display: grid; gap: 1rem; align-items: start }
@media (min-width: 56rem) { .archive { grid-template-columns: 1fr 21rem } }

article { display: grid; gap: .4rem }
article > *, article > :global(.shift) { margin: 0 }
article h2 { margin-inline-end: auto; font: 700 1.5rem var(--font-heading); overflow-wrap: anywhere }

.course { margin: 0; padding: 0; list-style: none; overflow-wrap: anywhere; print-color-adjust: exact }

.course li {
  margin: 0;
  padding-inline-start: 1.75rem;
  background:
    radial-gradient(circle, var(--card) 3px, var(--river) 4px 5.5px, transparent 6.5px) 0 0 / 15px 1.5rem no-repeat,
    linear-gradient(var(--river) 0 0) 6px 0 / 3px 100% no-repeat;
}

.crossings { display: flex; flex-wrap: wrap; gap: .35rem; padding-block: .5rem }

.crossings a {
  padding-inline: .65rem;
  border: 1.5px solid var(--foreground);
  border-radius: 1rem;
  color: var(--background);
  background: var(--foreground);
  font-size: .875rem;
  text-decoration: none;
}

.crossings a.tied { border-style: dashed; color: var(--foreground); background: none }
