// The server's rules for slips. The screen that editors use is in slips_screen.tests.
import tasks
import test_tabs { BrowserTab, css, open_tab }
import server/scenarios { TestClient, anonymous, wait }
import ./helpers/accounts { invited, joined, signed_in }
import ./helpers/meaning_calls { Posed, details_of, posed }
import ./helpers/survey { Paper, Place, Survey, before_slips, removing, with_slips }
import ./main { Seed, play }
import ./spellings { Filed }

with scenarios

test "slips count in the bars, the boundaries, the archive and the desk" with test_tabs {
  play(() => {
    (survey, tab) = (with_slips().survey, open_tab("/"))
    expect tab.texts(css("#everyone .chart li"))
      == ["Tregaron 1", "Llanddewi 1 ↑ iet · clwyd ↓", "Llanfair 2", "Cellan no answers"]
    expect tab.texts(css("#everyone .verdict, #older .verdict"))
      == List.filled(2, Text("iet gives way to clwyd between Llanddewi and Llanfair."))
    expect tab.texts(css("#younger .verdict li")) == [
      "iet gives way to clwyd between Tregaron and Llanddewi.",
      "iet gives way to clwyd between Llanddewi and Llanfair.",
    ]
    expect tab.texts(css(".fit")) == ["0 of 4", "0 of 2", "0 of 2"].map(
      figures => "On the wrong side: {figures} who gave one of these two words."
    )

    tab.visit("/meanings")
    expect tab.texts(css("article small")) == ["March 2027 · 4 answers"]
    expect survey.desk_count() == 4
    sheet = survey.editor.send(Server.spellings.sheet(survey.gate.id))
    expect sheet.spellings.map(it => "{it.filed.form} {it.count}") == ["clwyd 2", "iet 2"]
  })
}

test "a second slip is refused, even if two editors enter them at once" {
  play(() => {
    Paper { survey, dai, .. } = with_slips()
    refusal = "That reader already has a slip for this meaning. You can correct it instead."
    expect survey.editor.send(survey.gate.entering(dai, survey.answer("gât"))) fails e
      and e.message == refusal

    other_mair = survey.add_paper_reader("Mair Jones, Y Felin")
    (editors, words) = ([copy survey.editor, invited("nia", :editor).0], ["giât", "llidiart"])
    replies = tasks.map_index(2, i => {
      editors[i].post_call(survey.gate.entering(other_mair, survey.answer(words[i])))
    })

    expect replies.count(reply => reply.contains(refusal)) == 1 and survey.desk_count() == 5
    accepted = replies.find_where(reply => reply.status() == 200) else panic("none was accepted")
    expect survey.slips_for(survey.gate)
      == ["Dai Evans: clwyd", "Mair Jones, Tŷ Isaf: Iet", "Mair Jones, Y Felin: {words[accepted]}"]
  })
}

test "a corrected slip can be grouped, but not changed from an older screen" {
  play(() => {
    Paper { survey, dai, .. } = with_slips()
    (editor, nia) = (copy survey.editor, invited("nia", :editor).0)
    (was, now) =
      (survey.answer("clwyd", :llanfair, :from_70), survey.answer("Clwydd", :llanfair, :from_70))
    expect editor.send(survey.gate.correcting(dai, was, now)) == now
    editor.send(survey.gate.grouping(["clwydd"], "clwyd"))
    word = copy survey.gate.results().tally.words[0]
    expect word.text == "clwyd" and word.count == 2
    expect word.spellings.map(it => "{it.text} {it.count}") == ["Clwydd 1", "clwyd 1"]

    expect nia.send(survey.gate.withdrawing_slip(dai, was)) fails e
      and e.code == "changed_elsewhere"
    expect nia.send(survey.gate.correcting(dai, was, survey.answer("gât"))) fails e
      and e.code == "changed_elsewhere"
    expect survey.slips_for(survey.gate) == ["Dai Evans: Clwydd", "Mair Jones, Tŷ Isaf: Iet"]
    nia.send(survey.gate.withdrawing_slip(dai, now))
  })
}

test "a closed meaning takes no slips or corrections, but a slip can be withdrawn" {
  play(() => {
    Paper { survey, dai, .. } = with_slips()
    (editor, clwyd) = (copy survey.editor, survey.answer("clwyd", :llanfair, :from_70))
    beti = survey.add_paper_reader("Beti Huws")
    survey.gate.close(editor)
    closed = "The editor has closed this meaning to answers."
    expect editor.send(survey.gate.entering(beti, clwyd)) fails e and e.message == closed
    expect editor.send(survey.gate.correcting(dai, clwyd, survey.answer("gât"))) fails e
      and e.message == closed

    editor.send(survey.gate.withdrawing_slip(dai, clwyd))
    expect survey.desk_count() == 3
    editor.send(removing(editor, dai))
    expect survey.slips_for(survey.gate) == ["Mair Jones, Tŷ Isaf: Iet"]
  })
}

test "of two editors who correct a slip at once, one succeeds" {
  play(() => {
    Paper { survey, dai, .. } = with_slips()
    (editors, words) = ([copy survey.editor, invited("nia", :editor).0], ["giât", "llidiart"])
    was = survey.answer("clwyd", :llanfair, :from_70)
    replies = tasks.map_index(2, i => {
      editors[i].post_call(survey.gate.correcting(dai, was, survey.answer(words[i])))
    })

    expect replies.count(reply => reply.status() == 200) == 1
    accepted = replies.find_where(reply => reply.status() == 200) else panic("none was accepted")
    expect survey.slips_for(survey.gate)[0] == "Dai Evans: {words[accepted]}"
  })
}

test "a slip keeps its village and its reader on their lists, and its meaning in its month" {
  play(() => {
    Paper { survey, dai, .. } = with_slips()
    editor = survey.editor
    llanddewi = Seen.of(Village { id: survey.id_of(:llanddewi), name: "Llanddewi" })
    expect editor.send(Server.villages.remove(llanddewi)) fails e
      and e.message.starts_with("Readers have answered from")
    expect editor.send(removing(editor, dai)) fails e
      and e.message.starts_with("That reader has slips")

    milk = posed(editor, "milk", "2027-02")
    editor.send(milk.entering(dai, survey.answer("llaeth")))
    expect editor.send(Server.meanings.remove(milk.seen_now(editor))) fails e
      and e.message.ends_with("You can close it instead.")
    expect editor.send(milk.revising(details_of("milk", "2027-06"))) fails e
      and e.message.ends_with("its month is fixed.")
  })
}

test "setting a spelling aside covers slips, and doesn't alter them" {
  play(() => {
    survey = with_slips().survey
    survey.editor.send(survey.gate.setting_aside(["iet"]))
    expect survey.gate.results().set_aside == 2
    expect survey.slips_for(survey.gate) == ["Dai Evans: clwyd", "Mair Jones, Tŷ Isaf: Iet"]
  })
}

test "a slip gets the refusal that an online answer would" {
  play(() => {
    Paper { survey, dai, .. } = before_slips()
    (editor, cy, iet) = (survey.editor, joined("cy"), survey.answer("iet"))
    (fox, milk) = (posed(editor, "a fox", "2027-04"), posed(editor, "milk", "2027-02"))
    milk.close(editor)
    stile = Posed { ..survey.gate, details: details_of("a stile") }
    for (meaning, answer) in [
      (copy fox, copy iet),
      (copy milk, copy iet),
      (copy stile, copy iet),
      (copy survey.gate, Answer { ..iet, village_id: "cardiff" }),
      (copy survey.gate, survey.answer("i\u{2028}et")),
    ] {
      online = cy.post_call(meaning.giving(answer))
      slip = editor.post_call(meaning.entering(dai, answer))
      expect 400 <= slip.status() < 500 and slip.status() == online.status()
      expect slip.body == online.body and survey.slips_for(meaning).is_empty()
    }
  })
}

test "a slip is saved once and just as it was typed, even if the server crashes" {
  play(() => {
    Paper { survey, dai, .. } = before_slips()
    typed = survey.answer(" Gia\u{302}t  ")
    same_call = survey.editor.with_header("idempotency-key", "first-slip")
    _ = simulate(() => same_call.post_call(survey.gate.entering(dai, typed)))
    same_call.send(survey.gate.entering(dai, typed))
    expect survey.editor.send(Server.slips.pile(survey.gate.id)).slips.map(it => it.answer)
      == [typed]
  })
}
