// Gives a scene its survey: the villages, a meaning, and any answers that it starts with.
import calls { Seen }
import server/scenarios { TestClient }
import ../../share/ages { AgeGroup }
import ../answers { Answer }
import ../meanings
import ../paper_readers
import ../slips
import ../villages
import ./accounts { joined, signed_in }
import ./meaning_calls { Posed, posed }

// Lists these villages, and returns their ids.
pub fn add_villages(editor: TestClient, names: [Str]) -> List<Text> {
  names.map(name => editor.send(Server.villages.add(name)))
}

// The valley of every survey, from its head to its foot.
pub table Place | title: Str {
  tregaron      | "Tregaron"
  llanddewi     | "Llanddewi"
  llanfair      | "Llanfair"
  cellan        | "Cellan"
}

// That valley, with "a gate" open for answers.
pub data Survey { editor: TestClient, village_ids: List<Text>, gate: Posed }

pub fn Survey.new() -> Survey {
  editor = signed_in("admin")
  village_ids = add_villages(editor, Place.all.map(place => place.title))
  Survey { gate: posed(editor, "a gate"), editor, village_ids }
}

pub fn Survey.id_of(self, village: Place) -> Text { @village_ids[Int(village)] }

pub fn Survey.answer(
  self,
  spelling: Str,
  village: Place = :tregaron,
  age_group: AgeGroup = :from_50,
) -> Answer {
  Answer { spelling, village_id: @id_of(village), age_group }
}

pub fn Survey.desk_count(self) -> Int? {
  copy try @editor.send(Server.meanings.schedule()).answer_counts.get(@gate.id)
}

pub fn Survey.slips_for(self, meaning: Posed) -> List<Text> {
  @editor.send(Server.slips.pile(meaning.id)).slips.map(it => "{it.name}: {it.answer.spelling}")
}

// Lists a paper reader, and returns their id.
pub fn Survey.add_paper_reader(self, name: Str) -> Text {
  @editor.send(Server.paper_readers.add(name))
}

// Slips are quicker than new accounts, so they suit a large number of answers.
pub type Channel = online | paper

// Has a new reader answer "a gate".
pub fn Survey.add_answer(self, name: Str, answer: Answer, by: Channel) {
  match by {
    :online => joined(name).send(@gate.giving(answer))
    :paper => @editor.send(@gate.entering(@add_paper_reader(name), answer))
  }
}

// How many readers give a spelling, and their village and age group.
pub type Given = (Int, Str, Place, AgeGroup)

// The readers are called "reader0", "reader1" and so on, in the order of the rows.
pub fn answered_survey(given: [Given], by: Channel = :online) -> Survey {
  survey = Survey()
  answers = given.flat_map(((count, spelling, village, age_group)) => {
    List.filled(count, survey.answer(spelling, village, age_group))
  })

  for number, answer in answers { survey.add_answer("reader{number}", answer, by) }
  survey
}

// The commoner word is at the foot of the valley, and has moved up it among the young.
pub fn shifting_valley() -> Survey {
  answered_survey([
    (1, "llidiart", :tregaron, :from_70), (1, "Llidiart", :tregaron, :under_30),
    (1, "llidiart", :llanddewi, :from_50), (1, "clwyd", :llanddewi, :from_70),
    (1, "iet", :llanddewi, :from_30), (1, "iet", :llanddewi, :under_30),
    (1, "llidiart", :llanfair, :from_70), (1, "iet", :llanfair, :from_30),
    (1, "iet", :cellan, :from_50), (1, "iet", :cellan, :under_30),
  ])
}

// A survey where Ann and Bob have answered online, and Mair and Dai are listed as paper readers.
pub data Paper { survey: Survey, ann: TestClient, bob: TestClient, mair: Text, dai: Text }

pub fn before_slips() -> Paper {
  (survey, ann, bob) = (Survey(), joined("ann"), joined("bob"))
  ann.send(survey.gate.giving(survey.answer("iet", :tregaron, :under_30)))
  bob.send(survey.gate.giving(survey.answer("clwyd", :llanfair, :under_30)))
  mair = survey.add_paper_reader("Mair Jones, Tŷ Isaf")
  dai = survey.add_paper_reader("Dai Evans")
  Paper { survey, ann, bob, mair, dai }
}

// The same, once Mair and Dai each have a slip.
pub fn with_slips() -> Paper {
  paper = before_slips()
  Paper { survey, mair, dai, .. } = paper
  survey.editor.send(survey.gate.entering(mair, survey.answer("Iet", :llanddewi, :from_70)))
  survey.editor.send(survey.gate.entering(dai, survey.answer("clwyd", :llanfair, :from_70)))
  paper
}

// The call that removes a paper reader, as the editor would see them now.
pub fn removing(editor: TestClient, id: Str) -> calls.ExportCall<()> {
  listed = editor.send(Server.paper_readers.list())
  reader = listed.first_where(it => it.reader.id == id)?.reader else panic("not listed")
  Server.paper_readers.remove(Seen.of(reader))
}
