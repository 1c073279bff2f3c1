# Notes

## Open questions
None.

## Rules that always hold
Who may do what:
- A **visitor** may see the villages, and the results of each meaning whose month has begun.
- A **reader** may also give, change and withdraw their own answers. Anyone may join as one.
- An **editor** may also see the meanings that are still to come, change the villages, the meanings
  and the grouping, invite or disable readers, and keep the paper readers and their slips.
- An **admin** may also give out roles.

Answers, online or on slips:
- Each reader has at most one answer to a meaning, and grouping never alters its spelling.
- A slip has the same limits and refusals as an online answer, and the same effect on the results.
- An answer is only given or changed while its meaning is open. Closing it never stops a withdrawal.
- An answer never loses its village, its meaning or its paper reader, and its meaning keeps its
  month.
- Only its reader can give, change or withdraw an online answer, even one that began as a slip.
  Nobody else, not even an editor, is told whose it is.
- Only editors see a paper reader's name, or which slip is whose. They never correct or withdraw a
  slip whose word, village or age group has changed since they saw it.

The slip form:
- A slip is saved under the reader whose full name the editor typed, whether they press Enter or
  just leave the field. That name is offered first, and never as a new reader.
- A slip's village and age group each follow the picked reader's slip for the latest month, or are
  blank if there's none. Once the editor changes one, even back to "Choose…", it stays until that
  slip is saved. Selecting the option that's already showing isn't a change.

Moving online:
- A code can't be guessed, and works once. A new code ends the earlier one, and so does removing the
  paper reader. A wrong, used or ended code gets the same refusal, and changes nothing.
- All at once, each slip becomes the account's own answer, unaltered, even if its meaning is closed.
  Where the account has already answered, its answer stays and the slip is dropped. No other answer
  is lost or altered.
- The account is told how many slips moved or were dropped. Editors aren't told that, or which
  account it was.
- A paper reader who is online stays online, has no slips, and gets no new slip or code.

Meanings, names and groups:
- A month has at most one meaning.
- Two spellings or names are the same if they differ only in capitals, spacing, invisible characters
  or the shape of an apostrophe. Accents matter, since tân isn't tan. No village is given another's
  name, and nor is a paper reader.
- A group stays whole: the spelling that it's named after is always in it, and two spellings only
  part if an editor ticks one of them.
- Ticks that touch one group are offered its name, so accepting that never splits it. Ticks that
  touch several go by the grouped, ticked spelling with most answers, and from A to Z on a tie.
  Ticks that touch none are offered their commonest spelling. A spelling is in a group if it counts
  as another, or another counts as it, so one that's set aside is in none.

The charts:
- Every word that the charts count in a village can be seen in its bar. In all three charts, under
  Answers and Shares, and on screens from 320 pixels wide, each segment that has an answer is as
  tall as the others and at least 3 pixels wide.
- Otherwise widths are in proportion, and no bar spills out of its chart.
- Any bar, however short, shows its counts after a tap or a click, until the pointer or the focus
  leaves it.

The boundary:
- No other position leaves fewer answers on the wrong side, whichever word is put above it.
- Every position that's equally good is shown. "One word throughout" is a position too, and a gap
  where either word could go above is two.
- Older and younger readers each get a boundary from their own answers, between the same two words.

Whether the line has moved:
- A meaning's page and its card in the archive give the same answer, from the boundaries that the
  generations' charts show. A meaning with fewer than two words has none.
- It's too early to say just when either generation gave neither of the two words.
- The answer goes from the older readers' line to the younger readers'. Down is toward the foot of
  the valley, and the distance is the number of villages between the two lines.
- The answer names all the equally good positions, and only says what's true whichever is taken:
  "The line has moved 1 to 2 villages down the valley", or else "It isn't clear whether the line has
  moved", even if both generations have the same ones.
- If any of those positions is "one word throughout", or has the words the other way round, the
  answer just says what each generation does.

## Other rules
Meanings and villages:
- A month begins at midnight in Wales. A meaning is open from then until an editor closes it, so one
  that's posed for a past month opens at once.
- A closed meaning stays closed if it's moved to another month, until an editor reopens it.
- A meaning's wording can be corrected after it has answers. A new or changed answer is refused if
  the wording has changed since the reader or the editor saw it, but not for a new hint.
- Renaming or moving a village changes the results of past meanings too.

Answers:
- Readers who grew up elsewhere have no village to choose, and are asked not to answer.
- Readers choose under 30, 30 to 49, 50 to 69, or 70 and over. Older means 50 and over, unless the
  editor chooses 30 or 70 for a meaning.
- A spelling has a letter in it, and up to 40 characters on one line.
- An answer shows in the results at once, with no approval.
- A disabled reader's answers still count, and can't be withdrawn until an editor enables them.

Grouping:
- A grouping belongs to one meaning, and covers later answers with those spellings too.
- A spelling that counts as another, or is set aside, stays on the editor's list after its last
  answer has gone. The one that a group is named after is only listed while someone gives it.
- When the spelling that a group is named after is regrouped or set aside, its group goes with it.
  Counting a spelling separately frees just that one, so a group is undone by ticking the others.
- The editor is offered a grouping for spellings that differ by accents and at most one letter.
  Nothing is grouped until they accept.
- An editor can set a spelling aside, such as a joke. Its answers are kept, and count toward
  nothing. The results say only how many there are.

The results:
- Words are shown in lower case, with the spellings that readers typed beside them, less any
  invisible characters.
- Answers that use neither of the two commonest words are drawn, but don't move the boundary.
- If words tie for first or second place, they're taken from A to Z, letter by letter, so llidiart
  comes before lôn. The meaning's page says so, and in Welsh it joins them with commas alone.
- A village with no answers keeps its place, so the gaps on either side of it tie.

Paper readers:
- A paper reader's name has something visible in it, and up to 100 characters on one line.
- The slip form offers up to 50 listed names. A reader who is added there is listed at once, even if
  no slip follows.
- A correction changes a slip's word, village or age group. One that's under the wrong name has to
  be withdrawn and entered again.
- A paper reader who has no slips can be removed, which frees their name. If they had moved online,
  the account keeps the answers.
- A code is 20 letters and digits, which the editor is shown once. It has no time limit, and its
  capitals and spacing don't matter.
- A code works for any account that enters it, even an editor's, and one account may use several.
