// Gives a scene its survey, and the calls that change it.
import calls { Edit, Seen }
import time { YearMonth }
import server/scenarios { TestClient, anonymous }
import ../../share/ages { AgeGroup }
import ../answers { Answer }
import ../meanings { Details, Meaning }
import ../paper_readers
import ../results { Results }
import ../slips
import ../villages
import ./accounts { joined, signed_in }

// Lists these villages, and returns their ids.
pub fn add_villages(editor: TestClient, names: [Str]) -> List<Text> {
  names.map(name => editor.send(Server.villages.add(name)))
}

// Scenes begin in March 2027.
pub fn details_of(prompt: Str, month: Str = "2027-03") -> Details {
  Details { month: YearMonth.parse(month) else panic("not a month"), prompt }
}

// Poses a meaning, and returns its id.
pub fn posed(editor: TestClient, prompt: Str, month: Str = "2027-03") -> Text {
  editor.send(Server.meanings.pose(details_of(prompt, month)))
}

// The meaning as the editor would see it now.
pub fn seen_now(editor: TestClient, id: Str) -> Seen<Meaning> {
  listed = editor.send(Server.meanings.schedule()).meanings
  Seen.of(listed.first_where(meaning => meaning.id == id) else panic("not listed"))
}

// The valley of every survey, from its head to its foot.
pub table Place | title: Str {
  tregaron      | "Tregaron"
  llanddewi     | "Llanddewi"
  llanfair      | "Llanfair"
  cellan        | "Cellan"
}

// That valley, with "a gate" open for answers.
pub data Survey { editor: TestClient, village_ids: List<Text>, gate: Text }

pub fn Survey.new() -> Survey {
  editor = signed_in("admin")
  village_ids = add_villages(editor, Place.all.map(place => place.title))
  Survey { gate: posed(editor, "a gate"), editor, village_ids }
}

pub fn Survey.id_of(self, village: Place) -> Text { @village_ids[Int(village)] }

pub fn Survey.answer(
  self,
  spelling: Str,
  village: Place = :tregaron,
  age_group: AgeGroup = :from_50,
) -> Answer {
  Answer { spelling, village_id: @id_of(village), age_group }
}

pub fn Survey.giving(self, answer: Answer) -> calls.ExportCall<()> {
  Server.answers.give(@gate, Seen.of(Text("a gate")), answer)
}

pub fn Survey.changing(self, was: Answer, now: Answer) -> calls.ExportCall<Answer> {
  Server.answers.change(@gate, Seen.of(Text("a gate")), Edit.of(was, now))
}

pub fn Survey.answer_of(self, reader: TestClient) -> Answer? {
  copy (try reader.send(Server.answers.mine(@gate))).answer
}

// Lists a paper reader, and returns their id.
pub fn Survey.add_paper_reader(self, name: Str) -> Text {
  @editor.send(Server.paper_readers.add(name))
}

// Slips are quicker than new accounts, so they suit a large number of answers.
pub type Channel = online | paper

// Has a new reader answer "a gate".
pub fn Survey.add_answer(self, name: Str, answer: Answer, by: Channel) {
  match by {
    :online => joined(name).send(@giving(answer))
    :paper => @editor.send(entering(self, @add_paper_reader(name), answer))
  }
}

// How many readers give a spelling, and their village and age group.
pub type Given = (Int, Str, Place, AgeGroup)

// The readers are called "reader0", "reader1" and so on, in the order of the rows.
pub fn answered_survey(given: [Given], by: Channel = :online) -> Survey {
  survey = Survey()
  answers = given.flat_map(((count, spelling, village, age_group)) => {
    List.filled(count, survey.answer(spelling, village, age_group))
  })

  for number, answer in answers { survey.add_answer("reader{number}", answer, by) }
  survey
}

// A survey where Ann and Bob have answered online, and Mair and Dai are listed as paper readers.
pub data Paper { survey: Survey, ann: TestClient, bob: TestClient, mair: Text, dai: Text }

pub fn before_slips() -> Paper {
  (survey, ann, bob) = (Survey(), joined("ann"), joined("bob"))
  ann.send(survey.giving(survey.answer("iet", :tregaron, :under_30)))
  bob.send(survey.giving(survey.answer("clwyd", :llanfair, :under_30)))
  mair = survey.add_paper_reader("Mair Jones, Tŷ Isaf")
  dai = survey.add_paper_reader("Dai Evans")
  Paper { survey, ann, bob, mair, dai }
}

// The same, once Mair and Dai each have a slip.
pub fn with_slips() -> Paper {
  paper = before_slips()
  Paper { survey, mair, dai, .. } = paper
  survey.editor.send(entering(survey, mair, survey.answer("Iet", :llanddewi, :from_70)))
  survey.editor.send(entering(survey, dai, survey.answer("clwyd", :llanfair, :from_70)))
  paper
}

pub fn entering(survey: Survey, reader_id: Text, answer: Answer) -> calls.ExportCall<()> {
  Server.slips.enter(survey.gate, Seen.of(Text("a gate")), reader_id, answer)
}

pub fn correcting(
  survey: Survey,
  reader_id: Text,
  was: Answer,
  now: Answer,
) -> calls.ExportCall<Answer> {
  Server.slips.correct(survey.gate, Seen.of(Text("a gate")), reader_id, Edit.of(was, now))
}

pub fn withdrawing(survey: Survey, reader_id: Text, seen: Answer) -> calls.ExportCall<()> {
  Server.slips.withdraw(survey.gate, reader_id, Seen.of(seen))
}

pub fn slips_for(survey: Survey, meaning_id: Text) -> List<Text> {
  survey.editor.send(Server.slips.pile(meaning_id)).slips
    .map(slip => "{slip.name}: {slip.answer.spelling}")
}

pub fn results_for(meaning_id: Text) -> Results {
  anonymous().send(Server.results.for_meaning(meaning_id))
}

pub fn desk_count(survey: Survey) -> Int? {
  copy try survey.editor.send(Server.meanings.schedule()).answer_counts.get(survey.gate)
}

// The call that removes a paper reader, as the editor would see them now.
pub fn removing(editor: TestClient, id: Str) -> calls.ExportCall<()> {
  listed = editor.send(Server.paper_readers.list())
  reader = listed.first_where(it => it.reader.id == id)?.reader else panic("not listed")
  Server.paper_readers.remove(Seen.of(reader))
}
