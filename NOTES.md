# Notes

## Open questions
- **Can one person answer twice?** Yes, with two addresses, and ann+1@ counts as another. Disabling
  an account doesn't take its answers out, so an editor can't undo a flood of a real word. The
  alternatives are to join by invitation only (share/joining.stet), or not to count disabled
  readers, which would let an editor find out anyone's answer by disabling them.
- **Should answers show at once?** They do, so an editor who sees someone join, and then sees one
  bar grow, can guess their word. The alternative is to publish answers in batches.
- **Should a disabled reader be able to withdraw?** They can't sign in, so they can't, and nobody
  can do it for them. An editor has to enable them first.
- **Can the best boundary be no boundary?** If the young all say one word, any line through the
  valley would mislead. So "one word throughout" competes with the gaps between villages, and is
  reported when it does best. Any gaps that tie with it are shown too.
- **Is a gap one position or two, if either word could go above it?** Two. Each reads differently,
  so both are listed, and both count in "4 positions fit equally well". That only happens when the
  two words are level in every village.
- **Who is older?** Readers choose under 30, 30 to 49, 50 to 69, or 70 and over. Older means 50 and
  over, unless the editor chooses 30 or 70 for a meaning.
- **What if words tie for second place?** The first from A to Z is taken, and the page says so.
  That's letter by letter, so llidiart comes before lôn. In the Welsh alphabet it would come after.
- **Does a meaning close when its month ends?** No. A small paper needs every answer, so it stays
  open until an editor closes it.
- **What about readers who grew up elsewhere?** They have no village to choose, and are asked not to
  answer.
- **Should small counts be hidden?** They aren't, since the boundary has to match the bars. Someone
  who knows that only one young reader comes from a village can work out their word, and the form
  warns of that.

## Rules that always hold
Who may do what:
- A **visitor** may see the villages, and the results of each meaning whose month has begun.
- A **reader** may also give, change and withdraw their own answers. Anyone may join as one.
- An **editor** may also list the villages, pose and close meanings, group spellings, and invite or
  disable readers.
- An **admin** may also give out roles.

Answers:
- Each reader has at most one answer to a meaning.
- Only I can give, change or withdraw my answer. So grouping never alters the spelling that I typed.
- Nobody else, not even an editor, is told which answer is mine.
- Nobody answers a meaning before its month or while it's closed. I can withdraw whenever I can
  sign in.
- My answer never loses its village or its meaning: neither can be removed while an answer has it.

Meanings and villages:
- Only editors change the villages, the meanings and the grouping.
- A month has at most one meaning, and only editors can see it before that month.
- No two villages have the same name. Names are compared as spellings are.
- A group stays whole: the spelling that it's named after is always in it, and two spellings only
  part if an editor ticks one of them.

The boundary:
- No other position leaves fewer answers on the wrong side, whichever word is put above it.
- Every position that's equally good is shown.
- Older and younger readers each get a boundary from their own answers, between the same two words.

## Other rules
- A month begins at midnight in Wales. A meaning that's posed for a past month opens at once.
- A closed meaning stays closed if it's moved to another month, until an editor reopens it.
- Once a meaning has answers, its month is fixed. Its wording can still be corrected.
- A new or changed answer is refused if the meaning was reworded after the reader saw it. A new hint
  doesn't count as rewording.
- A spelling has a letter in it, and up to 40 characters on one line.
- Spellings count as one without the editor if they differ only in capitals, spacing, invisible
  characters or the shape of an apostrophe. Accents matter, since tân isn't tan.
- Words are shown in lower case, with the spellings that readers typed beside them, less any
  invisible characters.
- A grouping belongs to one meaning, and covers later answers with those spellings too. So a
  spelling that's grouped or set aside stays on the editor's list after its last answer has gone.
- When the spelling that a group is named after is regrouped or set aside, its group goes with it.
  Counting that spelling separately changes nothing, so a group is undone by ticking the others.
- The editor is offered a grouping for spellings that differ by accents and at most one letter.
  Nothing is grouped until they accept.
- An answer shows in the results at once, with no approval. It stays if its reader is disabled.
- An editor can set a spelling aside, such as a joke. Its answers are kept, and count toward
  nothing. The results say only how many there are.
- Answers that use neither of the two commonest words are drawn, but don't move the boundary.
- A village with no answers keeps its place, so the gaps on either side of it tie.
- Renaming or moving a village changes the results of past meanings too.
