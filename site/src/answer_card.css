.answer { color: var(--foreground); background: var(--card) }
.own-word { font: italic 600 2.25rem/1.2 var(--font-heading); overflow-wrap: anywhere }
.own-word + p { margin-top: .25rem }

@media print { .answer { display: none } }
