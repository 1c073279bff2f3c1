# Reviews

## 2027-01-08, at f260eaa
Three bugs, all in the page. I found none in the server's counting, access or saving.

### Bugs, worst first
**1. A paper reader's full name can pick someone else, who gets their slip.**
- Input: under Paper readers, add "Ann Jones " with a space at the end, and "Ann Ellen Jones". Give
  Ann Jones a slip from Cellan, 70 and over, and Ann Ellen Jones one from Tregaron, under 30. On
  another meaning's Paper slips, type `Ann Jones`, Enter, `llaeth`, Enter.
- Right: the slip is Ann Jones's, from Cellan, 70 and over, as it is without the space. NOTES.md says
  that names are compared as spellings are, so spacing doesn't matter.
- Seen: "Ann Ellen Jones, llaeth, Tregaron, Under 30" is saved. The field shows her name, but nothing
  warns the editor, and the word counts in the wrong village and the wrong generation.

**2. Picking a slip's reader replaces the village and age group that the editor has chosen.**
- Input: Dai Evans's last slip is from Cellan, 70 and over. On another meaning's Paper slips, type
  `dai evans` and Tab, then `llaeth`, and choose Tregaron and 50 to 69. Saving is refused with "Pick
  a paper reader, or add a new one." Go back to the name, pick Dai Evans, and press Enter.
- Right: Tregaron, 50 to 69. NOTES.md says only that the two fields *start* as on his last slip, and
  README.md that an answer is saved just as it was typed. The editor has named nobody else.
- Seen: both fields change, with no message, and "Dai Evans, llaeth, Cellan, 70 and over" is saved.

**3. In Chromium, the Welsh notice of tied words has an English "and".**
- Input: one answer each of clwyd, gât and iet. Open `/?lang=cy`.
- Right: a sentence that's all in Welsh, as README.md says that the app is.
- Seen: "Mae’r geiriau “clwyd”, “gât”, and “iet” yn gyfartal, …".

### For the owner to decide
I tried each of these. They look deliberate, but could hurt someone.
- **Should a code ask before it drops slips?** If a couple enter both their codes in one account, the
  second one's slips are deleted wherever the first had answered. They're only told afterward, and
  that reader can't be given slips again unless they're listed anew. In my trial, an editor's own
  account took 103 slips with one code, and dropped all 94 with the next.
- **Should Enter pick a name that only contains what was typed?** With Sian Evans listed, typing the
  new reader `Ian Evans`, Enter, the word and Enter saves the slip as Sian's, with her village and
  age group. The hint says to "type a new one in full", but adding him also takes the Down key.
- **One person can be counted many times.** ann@, ann+1@ and a paper reader called ann made three
  answers. In a small village that's enough to move the line, and an editor can't remove an online
  answer: disabling its reader keeps it, and setting its spelling aside hides everyone's.
- **A reader's text is public at once.** "twpsyn yw Dai Evans" reached a visitor's open page within
  seconds. That page also shows a lone answer's village and generation as it arrives.
- **A disabled reader can't withdraw,** and nobody can do it for them.
- **Should a tie with "one word throughout" be called too early?** If the only younger answer is one
  iet in the top village, the page says "For younger readers, iet gives way to clwyd just below
  Tregaron, Llanddewi or Cellan, or iet holds throughout", though no younger reader said clwyd.

Smaller things: the desk says "Plan as far ahead as you like", but offers two years. Changing the
search on the list of spellings clears the ticks. The spelling that a group is named after leaves
that list with its last answer, though NOTES.md says that a grouped spelling stays.

### What I tried that held
- **The built server:** 120 random small surveys against a brute-force boundary, for all three charts
  and the archive. A visitor and a reader on the desk's calls, and an editor on an admin's account
  and invitation. Eight answers at once from one reader, one code from two, a used code and a used
  link. Spellings at the limit, and with invisible characters. A kill -9 among saves lost none that
  had been accepted. With 40 villages, 120 meanings and 60,000 slips, the archive took 0.09 s.
- **The page:** spellings that look like markup, a message's holes or `__proto__`. Lost and repeated
  calls. A meaning reworded, a village removed, a month taken and a slip changed under an open form.
  Midnight at a month's end. Two readers on one browser. Answering again after withdrawing. Whether
  the line has moved, with ties, in Welsh and as a village moves. The longest words on a phone.
- **The proofs:** in a copy, I left slips out of the checks for whether a village or a meaning has
  answers, and put the oldest meaning on the front page. All 142 claims were still proved, though
  tests failed. README.md called those rules proved, and the next commit corrects it.
