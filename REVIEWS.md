# Reviews

**Still open:** bugs 2, 3 and 4 of the review at 3b2ee5d, which are the search for a month, the false
"another editor" and the English refusal on the Welsh page of People. Its bug 1 is fixed, and so are
all three of the review at f260eaa.

The owner has settled both reviews' questions. Adding a spelling to a group now offers that group's
name. The rest stay as the program answers them, and are in NOTES.md or README.md.

## 2027-01-08, at 3b2ee5d
A second look at the same code, so the earlier review's three bugs, further down, are still there.
I found four more, all seen in Chromium against the built server. Only the first is serious.

### Bugs, worst first
**1. Small counts vanish from the charts, and a small village can lose its whole bar.**
- Input: the villages are Tregaron, Llanddewi, Llanfair and Cellan. Enter one iet from Tregaron, one
  iet from Llanddewi, one clwyd from Llanfair and 40 clwyd from Cellan, all 70 and over. Open `/` on
  a phone that's 390 pixels wide.
- Right: four bars, of which three are short. SPEC.md says that the app draws stacked bars by village.
- Seen: only Cellan has a bar, in everyone's chart and in the older readers'. The other three rows
  are blank, with nothing to tap for a count, as each segment is 7 pixels wide and 0 high. The page
  says that iet gives way to clwyd, above a chart with no iet in it.
- It starts when Cellan has 37 answers. In a window 1,200 wide, it starts at 48 for the older
  readers' chart. On the phone, 10 answers vanish beside 200. Under Shares, so does one iet among 40
  clwyd. The sentences and the table of words stay right.

**2. Searching the desk's meanings for a month that's on the screen finds nothing.**
- Input: pose "milk" for December 2026. On the desk's Meanings, search for `December`, or in Welsh
  for `Rhagfyr`.
- Right: that row, whose Month reads "December 2026" or "Rhagfyr 2026".
- Seen: "No results". `Dec` finds it, in either language. Likewise, on the Welsh page of People,
  `golygydd` misses a row whose role reads "golygydd", while `editor` finds it.

**3. An editor who is working alone is told that another editor has changed their spellings.**
- Input: the answers are giât, giat and gât, with giât the commonest. Tick all three, press "Count
  giat as giât", and then "Group as one word" and "Group them".
- Right: all three count as giât, since nobody else has done anything. At the least, a true reason.
- Seen: "Another editor has just regrouped some of those spellings. Choose them again." The ticks
  are gone, and gât isn't grouped.

**4. One refusal is in English on the Welsh page.**
- Input: an admin invites e@example.com as an editor. Before that's accepted, another editor invites
  the same address at `/desk/people?lang=cy`.
- Right: a refusal in Welsh, as README.md says that the app is.
- Seen: "You don't have permission to do that."

### For the owner to decide
I tried each of these. They follow NOTES.md or look deliberate, but could mislead someone.
- **Should the answer say when a generation has mostly taken up a third word?** Older readers say
  llefrith above Llanfair and llaeth from there down. Eight younger readers say milk, and one in
  Tregaron says llaeth. The card says "For younger readers, llaeth gives way to llefrith just below
  Tregaron, Llanddewi or Llanfair, or llaeth holds throughout", and never mentions milk.
- **Should a card in the archive say that its second word was a tie?** With two cadno, one llwynog
  and one madyn, it says "cadno gives way to llwynog between Tregaron and Llanddewi". Only the
  meaning's own page says that llwynog was taken from A to Z.
- **Should adding a spelling to a group be able to split it?** giât, giat and gât are grouped as
  gate. Ticking giât and a new iat, and accepting the name that's offered, takes giât out of the
  group. "gate 10" becomes "giât 6" and "gate 5", with no warning, and those are now the two words
  that the boundary is between.
- **Should setting a group aside be undone as easily as it's done?** One tick on giât sets giat and
  gât aside too. Counting giât separately brings back only giât, and the grouping is forgotten.
- **Should inviting someone again keep their role?** The form starts at reader, so an admin who
  sends an invited editor a new link, by their name and address alone, makes them a reader.

### What I tried that held
- **Mail, through a relay on the loopback address:** joining in Welsh, with a wrong code and a reload.
  Links for four forms of SITE_URL. Addresses with capitals, an apostrophe or an accented domain.
  Refused and deferred mail among good mail. Deferred mail went five minutes after a kill -9.
- **Accounts:** a session that ends under a half-typed answer, with another reader then signing in.
  An editor demoted with the slips open. Back after signing out. One reader's answer stays out of the
  HTML that others are sent. ADMIN_EMAIL as a disabled admin, a reader, an invitation and a newcomer.
- **The data:** a journal that's cut in half, emptied or has one bit changed, and a second server on
  the same folder. Each refused to start, and said why.
- **The page:** typing three slips ahead of a slow network. Sian and Siân as two paper readers. Moving
  a village by keyboard while another editor moves one. Markup in a meaning and its hint. A
  half-typed answer through a change of language and Back. Nine screens at 320 pixels, in both languages.
- **Not tried:** backups and the Dockerfile. `stet release --verify` built the release, but verifying
  it and `stet deploy docker` need tools that this copy of Stet lacks.

## 2027-01-08, at f260eaa
Three bugs, all in the page. I found none in the server's counting, access or saving.

### Bugs, worst first
**1. A paper reader's full name can pick someone else, who gets their slip.**
- Input: under Paper readers, add "Ann Jones " with a space at the end, and "Ann Ellen Jones". Give
  Ann Jones a slip from Cellan, 70 and over, and Ann Ellen Jones one from Tregaron, under 30. On
  another meaning's Paper slips, type `Ann Jones`, Enter, `llaeth`, Enter.
- Right: the slip is Ann Jones's, from Cellan, 70 and over, as it is without the space. NOTES.md says
  that names are compared as spellings are, so spacing doesn't matter.
- Seen: "Ann Ellen Jones, llaeth, Tregaron, Under 30" is saved. The field shows her name, but nothing
  warns the editor, and the word counts in the wrong village and the wrong generation.

**2. Picking a slip's reader replaces the village and age group that the editor has chosen.**
- Input: Dai Evans's last slip is from Cellan, 70 and over. On another meaning's Paper slips, type
  `dai evans` and Tab, then `llaeth`, and choose Tregaron and 50 to 69. Saving is refused with "Pick
  a paper reader, or add a new one." Go back to the name, pick Dai Evans, and press Enter.
- Right: Tregaron, 50 to 69. NOTES.md says only that the two fields *start* as on his last slip, and
  README.md that an answer is saved just as it was typed. The editor has named nobody else.
- Seen: both fields change, with no message, and "Dai Evans, llaeth, Cellan, 70 and over" is saved.

**3. In Chromium, the Welsh notice of tied words has an English "and".**
- Input: one answer each of clwyd, gât and iet. Open `/?lang=cy`.
- Right: a sentence that's all in Welsh, as README.md says that the app is.
- Seen: "Mae’r geiriau “clwyd”, “gât”, and “iet” yn gyfartal, …".

### For the owner to decide
I tried each of these. They look deliberate, but could hurt someone.
- **Should a code ask before it drops slips?** If a couple enter both their codes in one account, the
  second one's slips are deleted wherever the first had answered. They're only told afterward, and
  that reader can't be given slips again unless they're listed anew. In my trial, an editor's own
  account took 103 slips with one code, and dropped all 94 with the next.
- **Should Enter pick a name that only contains what was typed?** With Sian Evans listed, typing the
  new reader `Ian Evans`, Enter, the word and Enter saves the slip as Sian's, with her village and
  age group. The hint says to "type a new one in full", but adding him also takes the Down key.
- **One person can be counted many times.** ann@, ann+1@ and a paper reader called ann made three
  answers. In a small village that's enough to move the line, and an editor can't remove an online
  answer: disabling its reader keeps it, and setting its spelling aside hides everyone's.
- **A reader's text is public at once.** "twpsyn yw Dai Evans" reached a visitor's open page within
  seconds. That page also shows a lone answer's village and generation as it arrives.
- **A disabled reader can't withdraw,** and nobody can do it for them.
- **Should a tie with "one word throughout" be called too early?** If the only younger answer is one
  iet in the top village, the page says "For younger readers, iet gives way to clwyd just below
  Tregaron, Llanddewi or Cellan, or iet holds throughout", though no younger reader said clwyd.

Smaller things: the desk says "Plan as far ahead as you like", but offers two years. Changing the
search on the list of spellings clears the ticks. The spelling that a group is named after leaves
that list with its last answer, though NOTES.md says that a grouped spelling stays.

### What I tried that held
- **The built server:** 120 random small surveys against a brute-force boundary, for all three charts
  and the archive. A visitor and a reader on the desk's calls, and an editor on an admin's account
  and invitation. Eight answers at once from one reader, one code from two, a used code and a used
  link. Spellings at the limit, and with invisible characters. A kill -9 among saves lost none that
  had been accepted. With 40 villages, 120 meanings and 60,000 slips, the archive took 0.09 s.
- **The page:** spellings that look like markup, a message's holes or `__proto__`. Lost and repeated
  calls. A meaning reworded, a village removed, a month taken and a slip changed under an open form.
  Midnight at a month's end. Two readers on one browser. Answering again after withdrawing. Whether
  the line has moved, with ties, in Welsh and as a village moves. The longest words on a phone.
- **The proofs:** in a copy, I left slips out of the checks for whether a village or a meaning has
  answers, and put the oldest meaning on the front page. All 142 claims were still proved, though
  tests failed. README.md called those rules proved, and the next commit corrects it.
