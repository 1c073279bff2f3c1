# Notes

## Open questions
None.

## Rules that always hold
Who may do what:
- A **visitor** may see the villages, and the results of each meaning whose month has begun.
- A **reader** may also give, change and withdraw their own answers. Anyone may join as one.
- An **editor** may also list the villages, pose and close meanings, group spellings, invite or
  disable readers, and keep the paper readers and their slips.
- An **admin** may also give out roles.

Answers:
- Each reader, on paper or online, has at most one answer to a meaning.
- Only I can give, change or withdraw my online answer, even if it began as a slip. So grouping
  never alters the spelling that I typed.
- Nobody else, not even an editor, is told which online answer is mine.
- Nobody answers a meaning before its month or while it's closed, though my slip for a closed one
  still moves online with me. I can withdraw whenever I can sign in.
- My answer never loses its village or its meaning: neither can be removed while an answer has it.

Slips:
- A slip counts just as an online answer does, and the public results are the same either way.
- A slip has the same limits and refusals as an online answer, and grouping never alters it.
- Only editors see a paper reader's name, or which slip is whose.
- Only editors enter, correct or withdraw a slip, and never one that has changed since they saw it.
  They can correct it while its meaning is open, and withdraw it at any time.
- No two paper readers have the same name. Names are compared as spellings are.
- A slip is saved under the reader whose full name the editor typed, compared in that same way.
- A village or age group that the editor has chosen for a slip stays until that slip is saved,
  whoever is then typed or picked. The next slip starts afresh.
- A slip never loses its paper reader.

Moving online:
- A code can't be guessed, and works once. A new code ends the earlier one, and so does removing the
  paper reader. A wrong, used or ended code gets the same refusal, and changes nothing.
- All at once, each slip becomes the account's own answer, unaltered. Where the account has already
  answered, its answer stays and the slip is dropped. No other answer is lost or altered.
- A paper reader who is online stays online, has no slips, and gets no new slip or code.
- Editors aren't told which account it was, or how many slips moved or were dropped.

Meanings and villages:
- Only editors change the villages, the meanings and the grouping.
- A month has at most one meaning, and only editors can see it before that month.
- No two villages have the same name. Names are compared as spellings are.
- A group stays whole: the spelling that it's named after is always in it, and two spellings only
  part if an editor ticks one of them.
- If an editor's ticks touch only one group, accepting the name that's offered never splits it.

The charts:
- Every word that the charts count in a village can be seen in its bar. In all three charts, under
  Answers and Shares, and on screens from 320 pixels wide, each segment that has an answer is as
  tall as the others and at least 3 pixels wide.
- Otherwise widths are in proportion, and no bar spills out of its chart.
- Any bar, however short, can be tapped for its counts.

The boundary:
- No other position leaves fewer answers on the wrong side, whichever word is put above it.
- Every position that's equally good is shown.
- Older and younger readers each get a boundary from their own answers, between the same two words.

Whether the line has moved:
- A meaning's page and its card in the archive give the same answer, from the boundaries that the
  generations' charts show. A meaning with fewer than two words has none.
- It's too early to say if either generation gave neither of the two words.
- The answer goes from the older readers' line to the younger readers'. Down is toward the foot of
  the valley, and the distance is the number of villages between the two lines.
- If one word holds throughout for either generation, or they have the words the other way round,
  the answer says what each does. It gives no distance, and doesn't say that the line hasn't moved.
- The answer never picks one of several equally good positions. It names them all, and only says
  what's true whichever is taken: "The line has moved 1 to 2 villages down the valley", or else "It
  isn't clear whether the line has moved", even if both generations have the same ones.
- If one of those positions is "one word throughout", or has the words the other way round, the
  answer just says what each generation does. Such a tie isn't called too early.

## Other rules
- A month begins at midnight in Wales. A meaning that's posed for a past month opens at once.
- A closed meaning stays closed if it's moved to another month, until an editor reopens it.
- A meaning doesn't close when its month ends, but stays open until an editor closes it.
- Once a meaning has answers or slips, its month is fixed. Its wording can still be corrected.
- A new or changed answer or slip is refused if the meaning was reworded after the reader or the
  editor saw it. A new hint doesn't count as rewording.
- Each account is one reader, and so is each paper reader. ann+1@ counts as another address.
- Readers who grew up elsewhere have no village to choose, and are asked not to answer.
- Readers choose under 30, 30 to 49, 50 to 69, or 70 and over. Older means 50 and over, unless the
  editor chooses 30 or 70 for a meaning.
- A spelling has a letter in it, and up to 40 characters on one line.
- Spellings count as one without the editor if they differ only in capitals, spacing, invisible
  characters or the shape of an apostrophe. Accents matter, since tân isn't tan.
- Words are shown in lower case, with the spellings that readers typed beside them, less any
  invisible characters.
- A grouping belongs to one meaning, and covers later answers with those spellings too. So a
  spelling that's grouped or set aside stays on the editor's list after its last answer has gone.
- When the spelling that a group is named after is regrouped or set aside, its group goes with it.
  Counting that spelling separately changes nothing, so a group is undone by ticking the others.
- The name offered for ticked spellings is that of the group that one of them is in. If they touch
  several groups, it goes by the grouped, ticked spelling with most answers, and from A to Z on a
  tie. If they touch none, it's the commonest ticked spelling. The editor can type another name.
- A spelling is in a group if it counts as another, or another counts as it. One that's set aside is
  in none.
- The editor is offered a grouping for spellings that differ by accents and at most one letter.
  Nothing is grouped until they accept.
- An answer shows in the results at once, with no approval. It stays if its reader is disabled.
- A disabled reader can't withdraw until an editor enables them, and nobody can do it for them.
- A bar's counts show after a tap or a click, until the pointer or the focus leaves that bar.
- Small counts aren't hidden, and the form warns that a neighbour might guess a word from them.
- An editor can set a spelling aside, such as a joke. Its answers are kept, and count toward
  nothing. The results say only how many there are.
- A group that's set aside is forgotten, so its spellings come back separately, as each is ticked.
- Answers that use neither of the two commonest words are drawn, but don't move the boundary.
  The answer on whether the line has moved never mentions a third word, however many took it up.
- If words tie for first or second place, they're taken from A to Z. That's letter by letter, so
  llidiart comes before lôn. The meaning's page says so, but its card in the archive doesn't. In
  Welsh, commas alone join the tied words.
- "One word throughout" competes with the gaps between villages, and is reported when it does best.
  Any gaps that tie with it are shown too.
- A gap where either word could go above is two positions, which are both listed and both counted.
- A village with no answers keeps its place, so the gaps on either side of it tie.
- Renaming or moving a village changes the results of past meanings too.
- A paper reader's name has something visible in it, and up to 100 characters on one line.
- On the slip form, a listed name that's typed in full comes first, and isn't offered as a new
  reader. It counts as picked whether the editor presses Enter or just leaves the field.
- Until the editor changes it, a new slip's village or age group follows the picked reader's slip
  for the latest month, whichever was entered last. It's blank for a reader who has no slips.
- Any change to one of those counts as choosing it, even back to "Choose…". Selecting the option
  that's already showing doesn't, since browsers report no change.
- A paper reader who is added from the slip form is listed at once, even if no slip follows.
- A correction changes a slip's word, village or age group. One that's under the wrong name has to
  be withdrawn and entered again.
- A slip has changed if its word, village or age group isn't what the editor saw.
- A paper reader who has moved online can be removed, as can any other who has no slips. Their
  answers stay with the account, and their name is free to be listed again.
- A code is 20 letters and digits, which the editor is shown once. It has no time limit, and its
  capitals and spacing don't matter.
- A code works for any account that enters it, even an editor's, and one account may use several.
- A code doesn't ask before it drops slips. The account is told afterward how many were dropped.
- Inviting someone again gives them the role that's in the form, which starts at reader.
