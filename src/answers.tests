import tasks
import test_tabs { BrowserTab, css, open_tab }
import server/scenarios { TestClient, anonymous, wait }
import ./helpers/accounts { account_id, join_by_form, joined, sign_in_by_form, signed_in }
import ./helpers/meaning_calls { details_of, posed }
import ./helpers/survey { Place, Survey }
import ./main { play }
import ./meanings { Details }
import ./people
import ./villages { Village }

with scenarios

test "a reader who answers from several devices at once has one answer" {
  play(() => {
    (survey, ann) = (Survey(), joined("ann"))
    answers = ["iet", "clwyd", "giât"].map(word => survey.answer(word))
    replies = tasks.map_index(3, i => ann.post_call(survey.gate.giving(answers[i])))
    expect replies.count(reply => reply.contains("already answered this one")) == 2
    accepted = replies.find_where(reply => reply.status() == 200) else panic("none was accepted")
    expect survey.gate.answer_of(ann) == answers[accepted]
    expect survey.gate.answer_of(survey.editor) is none
  })
}

test "an answer is saved just as it was typed, even if the server crashes or its disk fails" {
  play(() => {
    (survey, ann) = (Survey(), joined("ann"))
    typed = survey.answer(" Gia\u{302}t  ")
    same_call = ann.with_header("idempotency-key", "first-answer")
    _ = simulate(() => same_call.post_call(survey.gate.giving(typed)))
    same_call.send(survey.gate.giving(typed))
    expect survey.gate.answer_of(ann) == typed
  })
}

test "a closed meaning takes no answers or changes, but an answer can be withdrawn" {
  play(() => {
    (survey, ann) = (Survey(), joined("ann"))
    (iet, clwyd) = (survey.answer("iet"), survey.answer("clwyd"))
    ann.send(survey.gate.giving(iet))
    survey.gate.close(survey.editor)
    closed = "The editor has closed this meaning to answers."
    expect ann.send(survey.gate.changing(iet, clwyd)) fails e and e.message == closed
    ann.send(survey.gate.withdrawing(iet))
    expect ann.send(survey.gate.giving(clwyd)) fails e and e.message == closed
    expect survey.gate.answer_of(ann) is none
  })
}

test "an answer needs an account, a listed village and a meaning that has begun" {
  play(() => {
    (survey, ann) = (Survey(), joined("ann"))
    iet = survey.answer("iet")
    expect anonymous().send(survey.gate.giving(iet)) fails e and e.kind is :signed_out
    expect ann.send(survey.gate.giving(Answer { ..iet, village_id: "cardiff" })) fails e
      and e.message == "That village is no longer on the list. Choose another."
    fox = posed(survey.editor, "a fox", "2027-04")
    expect ann.send(fox.giving(iet)) fails e and e.kind is :not_found
  })
}

test "a spelling is refused if it has any of Unicode's line breaks" {
  play(() => {
    (survey, ann) = (Survey(), joined("ann"))
    (iet, broken) =
      (survey.answer("iet"), survey.answer(each("i\u{85}et", "i\u{2028}et", "i\u{2029}et")))
    refusal = "Enter your word on one line."
    expect ann.send(survey.gate.giving(broken)) fails e and e.message == refusal
    ann.send(survey.gate.giving(iet))
    expect ann.send(survey.gate.changing(iet, broken)) fails e and e.message == refusal
    expect survey.gate.answer_of(ann) == iet
  })
}

test "a screen that's out of date can't give, change or withdraw an answer" {
  play(() => {
    (survey, ann) = (Survey(), joined("ann"))
    (iet, clwyd) = (survey.answer("iet"), survey.answer("clwyd"))
    ann.send(survey.gate.giving(iet))
    _ = ann.send(survey.gate.changing(iet, clwyd))
    expect ann.send(survey.gate.changing(iet, survey.answer("gât"))) fails _
    expect ann.send(survey.gate.withdrawing(iet)) fails _
    expect survey.gate.answer_of(ann) == clwyd

    _ = survey.editor.send(survey.gate.revising(details_of("a stile")))
    expect joined("bo").send(survey.gate.giving(iet)) fails e and e.code == "changed_elsewhere"
  })
}

test "an answer keeps its village on the list, and its meaning in its month" {
  play(() => {
    (survey, ann) = (Survey(), joined("ann"))
    Survey { editor, gate, .. } = survey
    ann.send(survey.gate.giving(survey.answer("iet")))
    removal =
      Server.villages.remove(Seen.of(Village { id: survey.id_of(:tregaron), name: "Tregaron" }))
    expect editor.send(removal) fails e and e.message.starts_with("Readers have answered from")
    expect editor.send(Server.meanings.remove(gate.seen_now(editor))) fails e
      and e.message.ends_with("You can close it instead.")
    expect editor.send(gate.revising(details_of("a gate", "2027-06"))) fails e
      and e.message.ends_with("its month is fixed.")

    ann.send(gate.withdrawing(survey.answer("iet")))
    editor.send(removal)
  })
}

test "a reader's background is from the latest meaning that they themselves answered" {
  play(() => {
    (survey, ann) = (Survey(), joined("ann"))
    for (month, village) in [("2027-02", Place.llanfair), ("2027-01", Place.llanddewi)] {
      milk = posed(survey.editor, "milk", month)
      ann.send(milk.giving(survey.answer("llaeth", village)))
    }

    joined("bo").send(survey.gate.giving(survey.answer("iet", :cellan, :under_30)))
    background = Background { village_id: survey.id_of(:llanfair), age_group: :from_50 }
    expect ann.send(Server.answers.mine(none)) == Mine { answer: none, background }
  })
}

// ## Through the page

fn fill_in(tab: BrowserTab, spelling: Str, village: Place = :llanfair) {
  tab.type(css(".answer input"), spelling)
  tab.type("Childhood village", village.title)
  tab.type("Age group", "30 to 49")
}

test "a visitor joins, answers, changes their word and withdraws it" with test_tabs {
  play(() => {
    (survey, tab) = (Survey(), open_tab("/"))
    expect tab.is_visible("What’s your word for a gate?")
    tab.click("Sign in to add yours")
    join_by_form(tab, "ann")
    expect tab.address() == "/meanings/{survey.gate.id}"

    fill_in(tab, "???")
    tab.click("Send my word")
    expect tab.is_visible("Enter a word of up to 40 characters.")
    fill_in(tab, "Llidiart")
    tab.click("Send my word")
    expect tab.texts(css(".answer p")) == ["Llidiart", "Llanfair · 30 to 49"]

    tab.click("Change")
    tab.type(css(".answer input"), "llidiard ")
    tab.click("Save")
    expect survey.gate.answer_of(signed_in("ann"))
      == survey.answer("llidiard ", :llanfair, :from_30)

    tab.click("Withdraw")
    tab.click("Withdraw it")
    expect tab.is_visible("Send my word") and survey.gate.answer_of(signed_in("ann")) is none
  })
}

test "a reader's village and age group are filled in from their last answer" with test_tabs {
  play(() => {
    (survey, ann) = (Survey(), joined("ann"))
    ann.send(survey.gate.giving(survey.answer("iet", :cellan, :from_70)))
    tab = ann.open_tab("/meanings/{posed(survey.editor, "milk", "2027-02").id}")
    tab.type(css(".answer input"), "llaeth")
    tab.click("Send my word")
    expect tab.texts(css(".answer p")) == ["llaeth", "Cellan · 70 and over"]
    tab.click("This month")
    expect tab.texts(css(".own-word")) == ["iet"]
  })
}

test "an answer is given once, and with no error, whatever the network does" with test_tabs {
  play(() => {
    (survey, tab) = (Survey(), joined("ann").open_tab("/"))
    fill_in(tab, "iet")
    tab.set_network(each(:lost_request(1), :lost_reply(1), :repeat(5s)))
    tab.click("Send my word")
    wait(45s)
    expect tab.texts(css(".own-word")) == ["iet"] and not tab.screen().contains("already answered")
    expect survey.gate.results().tally.words[0].count == 1
  })
}

test "a changed answer is refused if the meaning is reworded while it's on its way" with test_tabs {
  play(() => {
    (survey, ann) = (Survey(), joined("ann"))
    ann.send(survey.gate.giving(survey.answer("iet")))
    tab = ann.open_tab("/")
    tab.click("Change")
    tab.type(css(".answer input"), "clwyd")
    tab.set_network(:late_request(2s))
    tab.click("Save")
    _ = survey.editor.send(survey.gate.revising(details_of("a stile")))
    tab.set_network(:ok)
    wait(10s)
    expect survey.gate.answer_of(ann)?.spelling == "iet"

    expect tab.is_visible("What’s your word for a stile?")
    tab.type(css(".answer input"), "camfa")
    tab.click("Save")
    expect survey.gate.answer_of(ann)?.spelling == "camfa"
  })
}

test "an answer is saved if the meaning only gains a hint while it's on its way" with test_tabs {
  play(() => {
    (survey, ann) = (Survey(), joined("ann"))
    (gate, tab) = (survey.gate, ann.open_tab("/"))
    fill_in(tab, "iet", village: :cellan)
    tab.set_network(:late_request(2s))
    tab.click("Send my word")
    _ = survey.editor.send(gate.revising(Details { ..gate.details, hint: "In a field" }))
    expect gate.answer_of(ann) is none
    tab.set_network(:ok)
    wait(10s)
    expect gate.answer_of(ann) == survey.answer("iet", :cellan, :from_30)
    expect tab.texts(css(".answer p")) == ["iet", "Cellan · 30 to 49"]
    expect tab.is_visible("In a field")
  })
}

test "a reader is told if the meaning closes while their answer is on its way" with test_tabs {
  play(() => {
    (survey, ann) = (Survey(), joined("ann"))
    tab = ann.open_tab("/")
    fill_in(tab, "iet")
    tab.set_network(:late_request(2s))
    tab.click("Send my word")
    survey.gate.close(survey.editor)
    wait(10s)
    expect tab.is_visible("The editor has closed this meaning to answers.")
    expect not tab.is_visible("Send my word") and survey.gate.answer_of(ann) is none
  })
}

test "a disabled reader's answer still counts, and can be withdrawn once they're enabled"
    with test_tabs {
  play(() => {
    (survey, ann) = (Survey(), joined("ann"))
    (editor, iet) = (survey.editor, survey.answer("iet", :tregaron))
    ann.send(survey.gate.giving(iet))
    survey.add_answer("Dai", survey.answer("clwyd", :llanddewi), by: :paper)
    (ann_id, verdict) = (account_id(editor, "ann"), css("#everyone .verdict"))
    editor.send(Server.people.set_disabled(ann_id, true))
    expect ann.send(survey.gate.withdrawing(iet)) fails e and e.kind is :signed_out
    tab = open_tab("/")
    expect tab.texts(verdict) == ["iet gives way to clwyd between Tregaron and Llanddewi."]

    editor.send(Server.people.set_disabled(ann_id, false))
    tab.visit("/sign-in")
    sign_in_by_form(tab, "ann", "a-password")
    tab.click("Withdraw")
    tab.click("Withdraw it")
    expect tab.texts(verdict) == ["Everyone so far says clwyd, so there’s no boundary to draw."]
  })
}

test "a reader is told to wait if no villages are listed" with test_tabs {
  play(() => {
    _ = posed(signed_in("admin"), "a gate")
    expect joined("ann").open_tab("/").texts(css(".answer p, .answer form"))
      == ["You can answer once the editor has listed the villages."]
  })
}
