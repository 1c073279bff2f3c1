.answer { color: var(--foreground); background: var(--card) }
.own-word { font: italic 600 2.25rem/1.2 var(--font-heading); overflow-wrap: anywhere }
.own-word + p { margin-top: .25rem }
.background { display: grid; grid-template-columns: repeat(auto-fit, minmax(9.5rem, 1fr)); gap: 1rem }

@media print { .answer { display: none } }
