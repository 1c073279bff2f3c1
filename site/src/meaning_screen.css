.question {
  display: grid;
  gap: 1.5rem 3rem;
  align-items: start;
  min-height: 18rem;
  padding: clamp(1rem, 4vw, 2.5rem);
  border-radius: calc(var(--radius) * 2);
  color: #f7f3e8;
  background: url(./hills.svg) bottom / 100% 7rem no-repeat #173f49;
}

h1 { font-size: clamp(1.9rem, 5vw, 3.1rem); line-height: 1.1; overflow-wrap: anywhere }
h1 em { color: #f5cd79 }
h1 + p { max-width: 34rem; font-size: 1.1rem }
.month { font-weight: 600 }

@media (min-width: 56rem) {
  .question { grid-template-columns: 1fr 25rem; padding-bottom: 4.5rem }
}

@media print {
  .question { display: block; min-height: 0; padding: 0; color: inherit; background: none }
  h1 em { color: inherit }
}
