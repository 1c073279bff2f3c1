# Where the Word Changes · Lle Mae’r Gair yn Newid

A dialect survey for a Welsh community paper, in Welsh and English. Each month an editor poses a meaning, such as "a gate". Readers give the word they grew up with, their childhood village and their age group, and the editor groups the spellings. Anyone can then see a stacked bar for each village, and where one word gives way to another: for everyone, for older readers and for younger ones.

    ADMIN_EMAIL=you@example.com ADMIN_PASSWORD=… stet run --watch

Open http://127.0.0.1:8081, sign in, and go to the editor's desk to list the villages and pose a meaning. Anyone can join as a reader, with a code that's mailed to them, which `stet run` prints. Admins appoint editors under People, and can demote or disable each other. The tests and `--watch` need Node 22.15 or later.

NOTES.md has the rules and the open questions. In the code, start with share/boundary.stet, src/state.stet and src/access.stet. The page is in site/. Its Welsh, in site/catalogs/cy.json, hasn't been checked by a native speaker.

## What's proved
`stet prove` shows these for every input, taking the store's library on trust.
- Given each village's counts of two words, the boundary leaves the fewest answers on the wrong side, and has every position that's equally good. Choosing the two words, counting them for each generation and drawing the result are only tested.
- An answer is only ever saved or removed by its own reader, in the one place that they have for that meaning.
- No change to the grouping, the villages or the meanings alters any answer, and only an editor or an admin can make one.
- No answer is saved to a meaning that's closed or whose month hasn't begun. Working out the month in Wales is only tested.
- No answer loses its village or its meaning.

## What's only tested
`stet test --thorough --scripts` covers the rest.
- A valid answer is accepted, once and just as it was typed, through races, lost replies and crashes.
- Grouping and setting aside change the counts as they should.
- The bars, sentences and tables match figures that were worked out by hand, and the boundaries match a slow search.
- Months and village names aren't repeated, and a screen that's out of date can't overwrite a newer answer or grouping.
- No reply tells anyone whose an answer is, or shows a reader next month's meaning. The compiler also checks which three functions can look inside an answer. Answers aren't anonymous to whoever runs the server, and a small village's counts can give one away.

## Stet's parts
The page uses the starter's look, data_table, sortable, dialog, menus, combobox, tooltips and icons. It leaves out tabs, since each part of the desk has its own address; toasts, since each change shows where it was made; and MultiSelect, since spellings are ticked in a table beside their counts. Readers get no combobox, so that they type their own spelling. Stet has no part for charts.

## Putting it online
Stet's pages are experimental, and `stet doc KNOWN.pages` lists their known bugs.

For a hosting service, run `stet release --verify --target x86_64-linux-gnu` and then `stet deploy docker`, which adds a Dockerfile and out/backup. Ship everything in out/, and give it these settings. `stet doc DEPLOY BACKUPS` has the rest.
- HOST=0.0.0.0 serves other machines, and PORT is 8080 by default. HOSTS lists the names that people call it by, separated by commas, such as notes.example.com or a router's nas.lan or nas.fritz.box. The server refuses any other, apart from an address or a local name such as localhost.
- STET_BEHIND_PROXY=https says that a proxy in front of it handles TLS. With no proxy, as on a local network, set it to `none`. Passwords and cookies then travel unencrypted.
- DATA is the folder that it saves in, which has to be on a disk that lasts. After the first start, set DATA_THERE=1, so that it won't start empty if that disk is missing. Back it up with `out/backup --from FOLDER --to NEW_FOLDER`, and never with cp.
- ADMIN_EMAIL and ADMIN_PASSWORD add an admin. Use an address that's yours, since its mail can reset the password. If no admin can sign in, a new address adds another.
- SMTP is the mail relay's HOST:PORT, and SMTP_LOGIN is user:password@HOST if it needs a login. MAIL_FROM is the sender's address, and SITE_URL is where a mail's links lead.
