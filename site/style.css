@import "stet/look";

/* Slate, newsprint and a serif, as in a community paper. */
@palette { color: #1f5f6b; gray: warm }

:root {
  --font-size: 1rem;
  --font-heading: "Iowan Old Style", Charter, Georgia, "Liberation Serif", serif;
  --river: #6aa9c4;
}

.brand { line-height: 1.1 }
.word { font-family: var(--font-heading); font-size: 1.1em; font-style: italic; font-weight: 700 }
.verdict, .shift { overflow-wrap: anywhere }

.short-form { max-width: 36rem }

/* One field with its buttons beside it. A refusal wraps onto the next line. */
.field-row { display: flex; flex-flow: row wrap; gap: .5rem }
.field-row > :first-child { flex: 1 1 6rem; min-width: 0 }
.field-row label { gap: 0 }
.field-row input { margin-top: .35rem }
.field-row > button { align-self: end }

.desk-nav { display: flex; gap: min(1.5rem, 4vw); border-bottom: 1px solid var(--border) }
.desk-nav a { padding-block: .5rem; color: var(--muted-foreground); text-decoration: none }
.desk-nav a[aria-current] { color: var(--foreground); font-weight: 600; box-shadow: 0 2px var(--primary) }

.sign-in { width: 100%; max-width: 24rem; margin-inline: auto }
.signed-out { visibility: hidden }
.sign-in-again { width: 26rem; border: 0; background: none; box-shadow: none }
.sign-in-again[open] { display: grid; gap: 1rem }
.sign-in-again > .row { order: -1 }
.sign-in-again::backdrop { background: var(--background) }
fieldset[name=code] { display: contents }
