# Where the Word Changes · Lle Mae’r Gair yn Newid

This web app runs a dialect survey for a Welsh community paper, in Welsh and English. An editor lists the villages along a valley, and poses a meaning each month, such as "a gate". Readers give the word they grew up with, their childhood village and their age group. The app draws a bar for each village, and finds the boundary where one word gives way to another. It does the same for older and younger readers, and says whether the line has moved between the generations.

## See a first boundary
Start the server from this folder. It saves its data in data/.

    ADMIN_EMAIL=editor@example.com ADMIN_PASSWORD=iet-neu-clwyd stet run

1. Open http://127.0.0.1:8080, press **Sign in**, and use that address and password.
2. Go to **Editor’s desk** and then **Villages**. Add `Tregaron`, and then `Llanddewi`.
3. Go to **Meanings** and press **Pose a meaning**. Type `a gate`, and press **Pose it**.
4. Go to **This month**. Type `iet` as your word, choose Tregaron and 70 and over, and press **Send my word**.
5. A boundary needs a second word, so enter one that came by post. Go to **Editor’s desk** and then **Paper slips**. Type `Dai Evans`, and pick the offer to add him. Type `clwyd`, choose Llanddewi and 70 and over, and press **Save the slip**.
6. Press **See the results**. The page says:

> iet gives way to clwyd between Tregaron and Llanddewi.

## Run the survey
Anyone can see the results, and anyone can join as a reader with a code that's mailed to them. Until mail is set up, `stet run` prints that code. Admins appoint editors under **People**, and can demote or disable each other.

When readers spell one word in several ways, an editor counts them together with **Group spellings**. That never alters what a reader typed. Readers who have no email answer by post or phone, and an editor enters their slips. To move one online, the editor gets them a code under **Paper readers**, and they enter it on their account page.

NOTES.md has the rules in full.

## Known limits
- The app can't know that two accounts, or an account and a paper reader, are one person. Someone with two addresses is counted twice. So is someone who answers both on paper and online, until they enter their code.
- Answers aren't anonymous to whoever runs the server. A small village's counts, or the moment that a bar grows, can also give one away. An editor may remember what a slip said, or work out from the totals that one was dropped.
- On the slip form, a name that isn't listed is taken as part of one that is, so Enter can pick Sian Evans for an unlisted Ian Evans. To add him, choose “Add” at the end of the list.
- If an editor accepts a suggestion for a ticked spelling and then groups it, the grouping is refused, and the message blames "another editor".
- Cancelling the group dialog, or changing the search, clears the ticks.
- The desk's search misses a month's full name, and a role in Welsh.
- The desk says "Plan as far ahead as you like", but only offers two years.
- An editor who invites an invited editor is refused in English, even on the Welsh page.
- A direction control in a village's name can turn a sentence backward.
- At 320 pixels, the English masthead overflows its bar.
- No native speaker has checked the Welsh.

## What's proved
`stet prove` shows that these hold for every input. Most are about the server, from a call's arguments to its result. They trust Stet's libraries to store rows, to know who is signed in and to carry calls from the page. They also rely on a few jobs that are only tested, which are listed further down.

**The results count what was saved.** Each answer or slip is counted once, under its word, its village and its generation, unless its spelling is set aside. The older and younger bars add up to everyone's. The archive has every meaning whose month has begun, with the same two words, total and boundaries as its own page.

**The boundary is the best one.** It's between the valley's two commonest words, and leaves the fewest answers on the wrong side. Every position that's equally good is given once, in order. It's only missing if there aren't two words, or if its readers gave neither.

**A move of the line is real.** It's too early to say exactly when a generation has no boundary. The two are compared unless a word holds throughout, or the words are the other way round. The line is then said to have stayed or moved exactly when that's true of all the equally good positions. In the villages that it's said to have crossed, taken together, the generations favour different words.

**An answer or a slip is saved as it was sent, and no other changes.** A new one is accepted exactly when its meaning is open and worded as it was seen, its village is listed, its spelling is valid, and its reader hasn't answered. A slip also needs a listed reader who isn't online. A change has to start from what's saved. An answer can be withdrawn as it stands, even from a closed meaning.

**Moving online alters no answer.** A code is accepted exactly when a paper reader is found for it, and a refusal changes nothing. A new code replaces the last. The account gets each slip, except that one is dropped where the account has its own answer. The numbers moved and dropped are right.

**Grouping moves only the ticked spellings, and the groups that are named after them.** It never parts two spellings that weren't ticked, and it's refused if the ticked ones aren't as the editor saw them. The editor's list has every spelling that's set aside or counts as another. Ticks that touch one group are offered its name, and a group that's given its own name keeps all of its spellings.

**No route can break the store's rules.**
- Only its reader saves or removes an online answer, and they have at most one for each meaning.
- Only editors and admins change the villages, the meanings and the grouping, and that never alters an answer or a slip. Only they change a paper reader or a slip, apart from a move online, which takes a code and is never undone.
- Nothing is answered while it's closed or before its month, except by a slip that's moving online.
- An answer or a slip keeps its village, its meaning and that meaning's month, and a slip keeps its reader.
- No month gets a second meaning, and no paper reader gets another's name. No two villages have names that differ only in capitals.

**These replies keep their secrets.** The results and the archive never include a meaning before its month. What a reader is told of their own answers doesn't depend on anyone else's. The results don't depend on the order of the answers, or on any paper reader's name. The editors' lists of paper readers and slips don't depend on any online answer.

The claims beside the code give the exact terms, and a few smaller results.

## What's checked as it runs
The store's rules are checked again before each save. One of them isn't proved, which is that no village is given a name that differs from another's only in spacing, apostrophes or invisible characters. The limits on spellings, names, meanings and hints are checked as each call arrives. A move online checks that each slip still has its meaning and its village, and that none is left behind, and the proofs take those checks as passed.

## What's only tested
`stet test --thorough --scripts` runs the tests, which take 10 to 20 minutes. They need Node 22.15 or later, and Chromium.

The proofs rely on these jobs, which are only tested:
- Working out the month in Wales, and choosing the meaning for the front page.
- Deciding which spellings are valid, which spellings or names are the same, and their order from A to Z.
- Finding rows by an index or a count, such as the answers that keep a village on the list, or the reader who has a name or a code.
- Making and hashing a code.
- Saving the villages in the order that the editor chose.
- Telling from a spelling's row whether it's in a group.

Nothing is proved about the following, and tests cover them:
- The page reads each form correctly, and draws the bars, sentences and tables that were worked out by hand. A meaning's page and its card agree on whether the line has moved. The results and the screens for paper are in Welsh too, and fit a phone.
- Every count can be seen in its bar, as measured in Chromium on screens from 320 pixels wide. A tap, a click or the keyboard brings up a bar's counts.
- The slip form gives a full name its own reader, and keeps a village or an age group that the editor chose.
- The editors' lists have every slip and every spelling that was given, and suggest spellings that look alike.
- An answer, a slip or a move is saved whole and once, through races, lost replies and crashes.
- Joining, signing in, roles and invitations work, and each route refuses the people that it should.
- No route tells anyone whose an online answer is, or which account used a code. None tells a reader or a visitor next month's meaning, a paper reader's name, or whether an answer was a slip.
- No generated request breaks a rule or panics. Those requests, and most of the tests for secrets, never set a password by a mailed link.

## The code
Start with share/boundary.stet, which finds the boundary, src/state.stet, which has the saved rows and their rules, and src/access.stet, which says who may see what. The page is in site/, and its Welsh is in site/catalogs/cy.json. The tests are in src/, beside the server, and src/helpers/ sets up their people and their survey.

The page uses Stet's look, data_table, sortable, dialog, menus, combobox, tooltips and icons. It uses floating for the counts of a bar that's tapped, since tooltips don't answer a tap. It leaves out tabs, since each part of the desk has its own address, and toasts, since each change shows where it was made. It leaves out MultiSelect, since spellings are ticked in a table beside their counts, and SearchableSelect, since the field that picks a paper reader also adds one. Readers get no combobox, so that they type their own spelling. Stet has no part for charts.

## Put it online
Stet's pages are experimental, and this app has only been tried in Chromium.

For a hosting service, run `stet release --verify --target x86_64-linux-gnu` and then `stet deploy docker`, which adds a Dockerfile and out/backup. `stet help release` and `stet help deploy` explain them. The Dockerfile and backups haven't been tried with this app. Ship everything in out/, and give it these settings.
- HOST=0.0.0.0 serves other machines, and PORT is 8080 by default. HOSTS lists the names that people call it by, separated by commas, such as words.example.com. The server refuses any other, apart from an address or a local name such as localhost.
- STET_BEHIND_PROXY=https says that a proxy in front of it handles TLS. With no proxy, as on a local network, set it to `none`. Passwords and cookies then travel unencrypted.
- DATA is the folder that it saves in, which has to be on a disk that lasts. After the first start, set DATA_THERE=1, so that it won't start empty if that disk is missing. Back it up with `out/backup --from FOLDER --to NEW_FOLDER`, and never with cp. A release from before paper slips refuses data that has them, so going back to one takes a backup.
- ADMIN_EMAIL and ADMIN_PASSWORD add an admin. Choose a password of your own, and use an address that's yours, since its mail can reset the password. If no admin can sign in, a new address adds another.
- SMTP is the mail relay's HOST:PORT, and SMTP_LOGIN is user:password@HOST if it needs a login. MAIL_FROM is the sender's address, and SITE_URL is where a mail's links lead.
