# Where the Word Changes · Lle Mae’r Gair yn Newid

A dialect survey for a Welsh community paper, in Welsh and English. Each month an editor poses a meaning, such as "a gate". Readers give the word they grew up with, their childhood village and their age group, and the editor groups the spellings. Anyone can then see a stacked bar for each village, and where one word gives way to another: for everyone, for older readers and for younger ones. A sentence or two says whether the line has moved between the generations, on the meaning's page and on its card in the archive.

    ADMIN_EMAIL=you@example.com ADMIN_PASSWORD=… stet run --watch

Open http://127.0.0.1:8081, sign in, and go to the editor's desk to list the villages and pose a meaning. Anyone can join as a reader, with a code that's mailed to them, which `stet run` prints. Admins appoint editors under People, and can demote or disable each other. The tests and `--watch` need Node 22.15 or later.

Readers with no email can answer by post or phone. An editor lists them under Paper readers, and enters their answers at a meaning's Paper slips. To move one online, the editor gets them a code from that list, and they enter it on their account page.

**On the slip form, Enter can pick the wrong reader for a name that isn't listed.** A listed name that's typed in full always gets its own reader. Anything else is taken as part of a name, so Enter can pick Sian Evans for an unlisted Ian Evans. To add him, choose “Add” at the end of the list.

**The app can't know that two accounts, or an account and a paper reader, are one person.** Someone with two addresses is counted twice. So is someone who answers a meaning both on paper and online, until they enter their code.

NOTES.md has the rules, and REVIEWS.md has the known bugs. In the code, start with share/boundary.stet, src/state.stet and src/access.stet. The page is in site/. Its Welsh, in site/catalogs/cy.json, hasn't been checked by a native speaker.

## What's proved
`stet prove` shows these for every input. Most are about the server, from a call's arguments to its result. They take Stet's libraries on trust for storing rows, knowing who's signed in, and carrying calls and edits from the page.

Three things that many of these rules use are only tested: working out the month in Wales, deciding which spellings or names count as the same, and the page's work of reading a form and drawing the results.

**The results** (src/results.stet, src/tally.stet and share/boundary.stet)
- Each saved answer to a meaning, online or on a slip, is counted once, under its word, in its own village and its own generation, unless its spelling is set aside. Nothing else is counted, and the number set aside is right.
- The older and younger bars add up to everyone's, segment by segment.
- All three boundaries are between the valley's two commonest words. Words that tie go from A to Z.
- Each boundary leaves the fewest of its own readers' answers on the wrong side, and says how many. It has every position that's equally good, once each and in order down the valley. It's only missing if there aren't two words, or its readers gave neither.
- The archive has every meaning whose month has begun, each with the same two words, total and three boundaries as its own results.
- Choosing the meaning for the front page is only tested. So are the alphabet's order, and saving the villages in the order that the editor chose.

**Whether the line has moved** (share/shift.stet)
- It's "too early to say" exactly when a generation has no boundary.
- If both have one, the two are compared, unless one of their best positions is "one word throughout" or they have the words the other way round.
- When they're compared, the line is said to have stayed put, moved down or moved up exactly when that's true whichever of the equally good positions is taken. A move gives the shortest and the longest distance between them.
- A reported move is borne out by the answers. Adding up the villages between the two lines, one of the two words leads among older readers and the other among younger ones.
- A meaning's page and its card are sent the same villages, two words and boundaries. That they then say the same thing is only tested, and so is saying nothing until there are two words.

**Online answers** (src/answers.stet)
- The answer that's saved is the one that the reader sent, with its exact spelling, village and age group. No other answer changes.
- A reader who asks for their answer gets the saved one, or none if they haven't answered.
- A first answer is accepted exactly when the meaning is open and worded as the reader saw it, the village is listed and the spelling is valid. A second is refused. A change has the same conditions, and has to start from the saved answer. What makes a spelling valid is only tested.
- A reader who is signed in can always withdraw their answer as it stands.

**Slips** (src/slips.stet and src/paper_readers.stet)
- The slip that's saved is the one that the editor sent, and no other slip changes.
- A slip is accepted exactly when an online answer would be, and its reader is listed, isn't online and has no slip for that meaning.
- A correction is accepted exactly when it starts from the saved slip, and an online answer would be accepted. A withdrawal is accepted exactly when the slip is as the editor saw it.
- Each slip that an editor is shown is a saved one, under its own reader's name. That they're all shown is only tested.
- A paper reader can be removed exactly when they have no slips and are as the editor saw them.

**Moving online** (src/moving.stet)
- A code is accepted exactly when its hash is found under a paper reader, and a refusal changes nothing. A new code takes the place of that reader's last, and is refused once they're online. Making and hashing a code are only tested.
- That reader is then online, with no code and no slips. The account has each of their slips, unaltered, for every meaning that it hadn't answered. Every other answer, slip and paper reader is as it was.
- The numbers moved and dropped are right.

**Grouping** (src/spellings.stet, src/grouping.stet and site/src/group_name.stet)
- Grouping or setting aside moves just the ticked spellings, and the groups that are named after them. Counting separately makes just the ticked spellings count as themselves.
- A group gets the name that the editor typed, unless that spelling stays in another group, which the ticked ones then join.
- If any ticked spelling is in a group, a group's name is offered. It goes by the grouped, ticked spelling with most answers, and from A to Z on a tie. Otherwise a commonest ticked spelling is offered. Telling from its row whether a spelling is in a group is only tested.
- So ticks that touch just one group are offered its name. A group that's given its own name keeps all of its spellings, and gains the ticked ones. That the name gets from the dialog to the server unchanged is only tested.
- No grouping, separating or setting aside parts two spellings that weren't ticked, or touches another meaning's grouping.
- No spelling moves unless the editor ticked it, or saw it in a ticked one's group.
- The editor's list has every spelling that's set aside or counts as another, and says what it counts as, even if nobody gives it any more. The rest of the list is only tested. The spelling that a group is named after has a row only while someone gives it.
- A change is refused if the meaning has gone, or if a ticked spelling or the group that's named after it isn't as the editor saw it. Any other is accepted, though grouping under a word that's set aside may be refused.

**Welsh** (site/src/wording.stet and site/src/app.stet)
- The page only has the browser join a list of words when it's in English, since a browser may have no Welsh "and". The wording of the Welsh notice of a tie is only tested.

**Every change, by any route** (src/state.stet)
- An online answer is only ever saved or removed by its own reader, in the one place that they have for that meaning. That includes one that began as a slip.
- Only an editor or an admin changes a paper reader or a slip, except by moving that reader online. A move alters no slip, and only drops one where the account has its own answer.
- A paper reader only goes online if they had a code, and never comes back. A slip's reader is always listed, and not online.
- No change to the grouping, the villages or the meanings alters any answer or slip, and only an editor or an admin can make one.
- No answer or slip is saved to a meaning that's closed or whose month hasn't begun, except a slip that's moving online.
- An answer or a slip is only saved with a village and a meaning that exist. Once answers or slips are found for them, neither can be removed, and the meaning keeps its month. Finding those answers and slips is only tested.
- No month gets a second meaning, and no village or paper reader gets another's name. The indexes that find them by month and by name are only tested.
- The spelling that a group is named after is always in that group.
- Only an editor or an admin can set someone else's name.

**Secrets** (src/privacy.stet, and claims in the files above)
- The results and the archive never include a meaning before its month, and asking for its results gets the same refusal as for one that doesn't exist.
- What a reader is told of their own answers doesn't depend on anyone else's.
- The words, bars and boundaries are the same whatever order the answers come in, so their order can't say whose is whose, or which were slips.
- A meaning's results don't depend on any paper reader's name, or on whether they have a code or are online.
- The editors' lists of paper readers and slips don't depend on any online answer.

## What's checked as it runs
- The rules for every change are also checked before each save. One is checked there and isn't proved: no village is given a name that differs from another's just by its spacing, its apostrophes or invisible characters.
- A move checks that each slip still has its meaning and its village, and that none is left behind. The proofs about moving take those checks as passed.
- The limits on a spelling, a name, a meaning and a hint are checked as each call arrives.

## What's only tested
`stet test --thorough --scripts` covers the rest.
- An answer gets from the form to the disk once and just as it was typed, through races, lost replies and crashes.
- The page's bars, sentences and tables match figures that were worked out by hand. The archive goes from the latest month back, so the front page has the latest meaning.
- Each segment of a bar is of full height, at least 3 pixels wide, otherwise in proportion and inside its chart. That's measured in Chromium, for random counts and screens from 320 pixels wide.
- A meaning's page and its card give the same answer on whether the line has moved. It follows answers, slips, grouping, villages and the age divide while they're open, is in Welsh too, and fits a phone.
- Which spellings count as one without an editor, and which are suggested. 3,000 different spellings are listed and counted within a request's CPU limit.
- A tap, a click or the keyboard brings up each bar's counts, and no direction control in a spelling reaches anyone else's screen. A change of language keeps the rest of the address.
- The desk says whether a meaning will take answers when its month comes.
- The editor's list of spellings matches a model through long runs of grouping, separating and setting aside. The villages keep the order that a plain list would, as they're added, renamed, moved and removed.
- A screen that's out of date can't remove a village or a meaning that has changed.
- Long runs of slips, online answers and moves give the results of a model that keeps them all in one list. The desk's counts and the list of spellings include slips.
- Two editors can't both enter or correct one slip, and two people can't both use one code. A move happens whole and once, through crashes and lost replies. A wrong, used or ended code gets the same refusal.
- A pile of slips can be entered by keyboard, and each starts from its reader's slip for the latest month. The screens for paper fit a phone, and are in Welsh too.
- A full name gets its own reader's slip, whatever its capitals, spacing, apostrophes and invisible characters. A village or age group that the editor chose stays until the slip is saved, in whatever order the form is filled in.
- No route tells a visitor or a reader a paper reader's name, which slip is whose or whether an answer was a slip. None tells an editor which account used a code. But an editor who watches the totals can work out that a slip was dropped, and may remember what a slip said.
- Joining, signing in, roles and invitations. Withdrawing an invitation ends its link and frees its address, and is refused once it's been accepted.
- No route tells anyone whose an online answer is, or shows a reader next month's meaning. The compiler also checks which three functions can look inside an online answer. Answers aren't anonymous to whoever runs the server, and a small village's counts, or the moment that a bar grows, can give one away.
- A search of generated requests finds none that breaks a rule or panics. It saves through every route that edits the survey, an answer, a slip, a paper reader or an invitation, but never sets a password by a mailed link.

## Stet's parts
The page uses the starter's look, data_table, sortable, dialog, menus, combobox, tooltips and icons, and floating for the counts of a bar that's tapped, since tooltips don't answer a tap. It leaves out tabs, since each part of the desk has its own address; toasts, since each change shows where it was made; MultiSelect, since spellings are ticked in a table beside their counts; and SearchableSelect, since the field that picks a paper reader also adds one. Readers get no combobox, so that they type their own spelling. Stet has no part for charts.

## Putting it online
Stet's pages are experimental, and `stet doc KNOWN.pages` lists their known bugs.

For a hosting service, run `stet release --verify --target x86_64-linux-gnu` and then `stet deploy docker`, which adds a Dockerfile and out/backup. Ship everything in out/, and give it these settings. `stet doc DEPLOY BACKUPS` has the rest.
- HOST=0.0.0.0 serves other machines, and PORT is 8080 by default. HOSTS lists the names that people call it by, separated by commas, such as notes.example.com or a router's nas.lan or nas.fritz.box. The server refuses any other, apart from an address or a local name such as localhost.
- STET_BEHIND_PROXY=https says that a proxy in front of it handles TLS. With no proxy, as on a local network, set it to `none`. Passwords and cookies then travel unencrypted.
- DATA is the folder that it saves in, which has to be on a disk that lasts. After the first start, set DATA_THERE=1, so that it won't start empty if that disk is missing. Back it up with `out/backup --from FOLDER --to NEW_FOLDER`, and never with cp. A release from before paper slips refuses data that has them, so going back to one takes a backup.
- ADMIN_EMAIL and ADMIN_PASSWORD add an admin. Use an address that's yours, since its mail can reset the password. If no admin can sign in, a new address adds another.
- SMTP is the mail relay's HOST:PORT, and SMTP_LOGIN is user:password@HOST if it needs a login. MAIL_FROM is the sender's address, and SITE_URL is where a mail's links lead.
