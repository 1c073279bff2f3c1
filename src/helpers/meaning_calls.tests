// The calls that are about one meaning. Those that end in -ing only make the call, for a test to
// send as whoever it likes.
import calls { Edit, ExportCall, Seen }
import time { YearMonth }
import server/scenarios { TestClient, anonymous }
import ../answers { Answer }
import ../meanings { Details, Meaning }
import ../results { Results }
import ../slips
import ../spellings { Filed, Spelling }

// Scenes begin in March 2027.
pub fn details_of(prompt: Str, month: Str = "2027-03") -> Details {
  Details { month: YearMonth.parse(month) else panic("not a month"), prompt }
}

// A meaning as it was posed. Its calls come from a screen that shows it that way.
pub data Posed { id: Text, details: Details }

pub fn posed(editor: TestClient, prompt: Str, month: Str = "2027-03") -> Posed {
  details = details_of(prompt, month)
  Posed { id: editor.send(Server.meanings.pose(details)), details }
}

pub fn Posed.revising(self, details: Details) -> ExportCall<Details> {
  Server.meanings.revise(@id, Edit.of(@details, details))
}

pub fn Posed.seen_now(self, editor: TestClient) -> Seen<Meaning> {
  listed = editor.send(Server.meanings.schedule()).meanings
  Seen.of(listed.first_where(meaning => meaning.id == @id) else panic("not listed"))
}

pub fn Posed.close(self, editor: TestClient) {
  editor.send(Server.meanings.set_closed(@seen_now(editor), true))
}

pub fn Posed.results(self) -> Results { anonymous().send(Server.results.for_meaning(@id)) }

fn Posed.asked(self) -> Seen<Text> { Seen.of(Text(@details.prompt)) }

// ## Online answers

pub fn Posed.giving(self, answer: Answer) -> ExportCall<()> {
  Server.answers.give(@id, @asked(), answer)
}

pub fn Posed.changing(self, was: Answer, now: Answer) -> ExportCall<Answer> {
  Server.answers.change(@id, @asked(), Edit.of(was, now))
}

pub fn Posed.withdrawing(self, seen: Answer) -> ExportCall<()> {
  Server.answers.withdraw(@id, Seen.of(seen))
}

pub fn Posed.answer_of(self, reader: TestClient) -> Answer? {
  copy (try reader.send(Server.answers.mine(@id))).answer
}

// ## Slips

pub fn Posed.entering(self, reader_id: Text, answer: Answer) -> ExportCall<()> {
  Server.slips.enter(@id, @asked(), reader_id, answer)
}

pub fn Posed.correcting(self, reader_id: Text, was: Answer, now: Answer) -> ExportCall<Answer> {
  Server.slips.correct(@id, @asked(), reader_id, Edit.of(was, now))
}

pub fn Posed.withdrawing_slip(self, reader_id: Text, seen: Answer) -> ExportCall<()> {
  Server.slips.withdraw(@id, reader_id, Seen.of(seen))
}

// ## Spellings
// The editor sees each of these spellings as a word by itself.

pub fn Posed.grouping(self, forms: [Str], name: Spelling) -> ExportCall<()> {
  Server.spellings.group(@id, ungrouped(forms), name)
}

pub fn Posed.setting_aside(self, forms: [Str]) -> ExportCall<()> {
  Server.spellings.set_aside(@id, ungrouped(forms))
}

fn ungrouped(forms: [Str]) -> Seen<List<Filed>> {
  Seen.of(forms.map(form => Filed { form, word: Text(form) }))
}
