import tasks
import server/scenarios { TestClient, anonymous }
import ./account { joined, signed_in }
import ./main { play }
import ./meanings { details_of, posed, seen_now }
import ./villages { Village, add_villages }

with scenarios

// A valley of four villages, with "a gate" open for answers.
pub data Survey { editor: TestClient, village_ids: List<Text>, gate: Text }

pub fn new_survey() -> Survey {
  editor = signed_in("admin")
  village_ids = add_villages(editor, ["Tregaron", "Llanddewi", "Cellan", "Llanybydder"])
  Survey { gate: posed(editor, "a gate"), editor, village_ids }
}

pub fn Survey.answer(
  self,
  spelling: Str,
  village: Size = 0,
  age_group: AgeGroup = :from_50,
) -> Answer {
  Answer { spelling, village_id: @village_ids[village], age_group }
}

pub fn Survey.giving(self, answer: Answer) -> calls.ExportCall<()> {
  Server.answers.give(@gate, Seen.of(Text("a gate")), answer)
}

pub fn Survey.answer_of(self, reader: TestClient) -> Answer? {
  copy (try reader.send(Server.answers.mine(@gate))).answer
}

test "a reader who answers from several devices at once has one answer" {
  play(() => {
    (survey, ann) = (new_survey(), joined("ann"))
    answers = ["iet", "clwyd", "giât"].map(word => survey.answer(word))
    replies = tasks.map_index(3, i => ann.post_call(survey.giving(answers[i])))
    expect replies.count(reply => reply.contains("already answered this one")) == 2
    accepted = replies.find_where(reply => reply.status() == 200) else panic("none was accepted")
    expect survey.answer_of(ann) == answers[accepted]
    expect survey.answer_of(survey.editor) is none
  })
}

test "an answer is saved just as it was typed, even if the server crashes or its disk fails" {
  play(() => {
    (survey, ann) = (new_survey(), joined("ann"))
    typed = survey.answer(" Gia\u{302}t  ")
    same_call = ann.with_header("idempotency-key", "first-answer")
    _ = simulate(() => same_call.post_call(survey.giving(typed)))
    same_call.send(survey.giving(typed))
    expect survey.answer_of(ann) == typed
  })
}

test "a closed meaning takes no answers or changes, but an answer can be withdrawn" {
  play(() => {
    (survey, ann) = (new_survey(), joined("ann"))
    (iet, clwyd) = (survey.answer("iet"), survey.answer("clwyd"))
    ann.send(survey.giving(iet))
    survey.editor.send(Server.meanings.set_closed(seen_now(survey.editor, survey.gate), true))
    closed = "The editor has closed this meaning to answers."
    expect ann.send(Server.answers.change(survey.gate, Edit.of(iet, clwyd))) fails e
      and e.message == closed
    ann.send(Server.answers.withdraw(survey.gate, Seen.of(iet)))
    expect ann.send(survey.giving(clwyd)) fails e and e.message == closed
    expect survey.answer_of(ann) is none
  })
}

test "an answer needs an account, a listed village and a meaning that has begun" {
  play(() => {
    (survey, ann) = (new_survey(), joined("ann"))
    iet = survey.answer("iet")
    expect anonymous().send(survey.giving(iet)) fails e and e.kind is :signed_out
    expect ann.send(survey.giving(Answer { ..iet, village_id: "cardiff" })) fails e
      and e.message == "That village is no longer on the list. Choose another."
    fox = posed(survey.editor, "a fox", "2027-04")
    expect ann.send(Server.answers.give(fox, Seen.of(Text("a fox")), iet)) fails e
      and e.kind is :not_found
  })
}

test "a screen that's out of date can't give, change or withdraw an answer" {
  play(() => {
    (survey, ann) = (new_survey(), joined("ann"))
    (iet, clwyd) = (survey.answer("iet"), survey.answer("clwyd"))
    ann.send(survey.giving(iet))
    _ = ann.send(Server.answers.change(survey.gate, Edit.of(iet, clwyd)))
    expect ann.send(Server.answers.change(survey.gate, Edit.of(iet, survey.answer("gât")))) fails _
    expect ann.send(Server.answers.withdraw(survey.gate, Seen.of(iet))) fails _
    expect survey.answer_of(ann) == clwyd

    rewording = Edit.of(details_of("a gate"), details_of("a stile"))
    _ = survey.editor.send(Server.meanings.revise(survey.gate, rewording))
    expect joined("bo").send(survey.giving(iet)) fails e and e.code == "changed_elsewhere"
  })
}

test "an answer keeps its village on the list, and its meaning in its month" {
  play(() => {
    (survey, ann) = (new_survey(), joined("ann"))
    Survey { editor, gate, village_ids } = survey
    ann.send(survey.giving(survey.answer("iet")))
    removal = Server.villages.remove(Seen.of(Village { id: village_ids[0], name: "Tregaron" }))
    expect editor.send(removal) fails e and e.message.starts_with("Readers have answered from")
    expect editor.send(Server.meanings.remove(seen_now(editor, gate))) fails e
      and e.message.ends_with("You can close it instead.")
    to_june = Edit.of(details_of("a gate"), details_of("a gate", "2027-06"))
    expect editor.send(Server.meanings.revise(gate, to_june)) fails e
      and e.message.ends_with("its month is fixed.")

    ann.send(Server.answers.withdraw(gate, Seen.of(survey.answer("iet"))))
    editor.send(removal)
  })
}
