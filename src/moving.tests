import calls { Seen }
import random
import tasks
import test_tabs { css, role }
import server/scenarios { TestClient, wait }
import ../share/ages { AgeGroup }
import ./answers { Answer }
import ./helpers/accounts { joined }
import ./helpers/meaning_calls { Posed, posed }
import ./helpers/survey { Paper, Place, Survey, removing, with_slips }
import ./main { play }
import ./meanings
import ./paper_readers
import ./slips
import ./tally

with scenarios

fn code_for(survey: Survey, reader_id: Text) -> Text {
  survey.editor.send(Server.moving.get_code(reader_id))
}

fn standings(survey: Survey) -> List<Text> {
  survey.editor.send(Server.paper_readers.list())
    .map(it => "{it.reader.name}: {it.reader.standing.name}")
}

fn is_refused_as_made_up(reader: TestClient, code: Text) -> Bool {
  made_up = reader.post_call(Server.moving.enter_code("k7qm2x9dht4bc8wnz3rf"))
  reply = reader.post_call(Server.moving.enter_code(code))
  reply.contains("That code doesn’t work.")
    and (reply.status(), reply.body) == (made_up.status(), made_up.body)
}

// Gives Mair a slip for last month's "milk", which is then closed.
fn closed_milk(survey: Survey, mair: Text) -> Posed {
  (editor, milk) = (copy survey.editor, posed(survey.editor, "milk", "2027-02"))
  llaeth = survey.answer("Llaeth", :llanddewi, :from_70)
  editor.send(milk.entering(mair, llaeth))
  milk.close(editor)
  milk
}

test "a slip moves even if its meaning is closed, unless the reader has answered" {
  play(() => {
    Paper { survey, mair, .. } = with_slips()
    (milk, llaeth) = (closed_milk(survey, mair), survey.answer("Llaeth", :llanddewi, :from_70))
    (code, online, milk_before) = (code_for(survey, mair), joined("mair"), milk.results())
    online.send(survey.gate.giving(survey.answer("giât", :llanddewi, :from_70)))
    expect survey.desk_count() == 5

    expect online.send(Server.moving.enter_code(code)) == Outcome { moved: 1, dropped: 1 }
    expect survey.gate.results().tally.words.map(word => "{word.text} {word.count}")
      == ["clwyd 2", "giât 1", "iet 1"]
    expect milk.results() == milk_before and survey.slips_for(milk).is_empty()
    expect milk.answer_of(online) == llaeth

    expect online.send(milk.changing(llaeth, survey.answer("llefrith"))) fails e
      and e.message == "The editor has closed this meaning to answers."
    online.send(milk.withdrawing(llaeth))
    expect milk.results().tally.words.is_empty()
  })
}

test "only the latest code works, and only once" {
  play(() => {
    Paper { survey, bob, dai, .. } = with_slips()
    (before, online) = (survey.gate.results(), joined("dai"))
    (first, second) = (code_for(survey, dai), code_for(survey, dai))
    expect second.size == 20 and is_refused_as_made_up(online, first)
    expect is_refused_as_made_up(online, "") and is_refused_as_made_up(online, second[..19])
    expect standings(survey) == ["Dai Evans: has_code", "Mair Jones, Tŷ Isaf: on_paper"]

    expect online.send(Server.moving.enter_code(second)) == Outcome { moved: 1, dropped: 0 }
    expect is_refused_as_made_up(bob, second) and is_refused_as_made_up(online, second)
    expect survey.gate.results() == before
  })
}

test "once a reader is online, no editor can touch their answer" {
  play(() => {
    Paper { survey, dai, .. } = with_slips()
    (editor, online) = (copy survey.editor, joined("dai"))
    _ = online.send(Server.moving.enter_code(code_for(survey, dai)))
    expect standings(survey) == ["Dai Evans: online", "Mair Jones, Tŷ Isaf: on_paper"]

    (clwyd, llidiart) =
      (survey.answer("clwyd", :llanfair, :from_70), survey.answer("llidiart", :llanfair, :from_70))
    is_online = "That reader now answers online."
    expect editor.send(survey.gate.entering(dai, clwyd)) fails e and e.message == is_online
    expect code_for(survey, dai) fails e and e.message == is_online
    expect editor.send(survey.gate.correcting(dai, clwyd, llidiart)) fails e
      and e.kind is :not_found
    expect editor.send(survey.gate.withdrawing_slip(dai, clwyd)) fails e and e.kind is :not_found
    expect survey.gate.answer_of(online) == clwyd

    expect online.send(survey.gate.changing(clwyd, llidiart)) == llidiart
    expect survey.slips_for(survey.gate) == ["Mair Jones, Tŷ Isaf: Iet"]
    expect editor.send(Server.paper_readers.list())[0].background is none
  })
}

test "a code outlasts a new name, and ends when its paper reader is removed" {
  play(() => {
    Paper { survey, ann, .. } = with_slips()
    editor = copy survey.editor
    ids = ["Beti", "Wil"].map(name => survey.add_paper_reader(name))
    codes = ids.map(id => code_for(survey, id))
    editor.send(removing(editor, ids[0]))
    _ = survey.add_paper_reader("Beti")
    expect is_refused_as_made_up(ann, codes[0])

    _ = editor.send(Server.paper_readers.rename(ids[1], calls.Edit.of("Wil", "Wil Huws")))
    expect ann.send(Server.moving.enter_code(codes[1])) == Outcome { moved: 0, dropped: 0 }
  })
}

test "a paper reader who has moved online can be removed, which frees their name" {
  play(() => {
    (Paper { survey, dai, .. }, online) = (with_slips(), joined("dai"))
    editor = copy survey.editor
    _ = online.send(Server.moving.enter_code(code_for(survey, dai)))
    before = survey.gate.results()
    editor.send(removing(editor, dai))
    expect standings(survey) == ["Mair Jones, Tŷ Isaf: on_paper"]
    expect survey.gate.answer_of(online) == survey.answer("clwyd", :llanfair, :from_70)
    expect survey.gate.results() == before

    _ = survey.add_paper_reader("Dai Evans")
    expect standings(survey) == ["Dai Evans: on_paper", "Mair Jones, Tŷ Isaf: on_paper"]
  })
}

test "one account takes over two paper readers, whatever their codes' capitals and spacing" {
  play(() => {
    Paper { survey, mair, dai, .. } = with_slips()
    (_, online) = (closed_milk(survey, mair), joined("mair"))
    (one, other) = (code_for(survey, dai), code_for(survey, mair))
    spaced = " {other[..3]} \u{a0}{other[3..11].upper_ascii()}\t{other[11..]}\n"
    expect online.send(Server.moving.enter_code(one.upper_ascii())).moved == 1
    expect online.send(Server.moving.enter_code(spaced)) == Outcome { moved: 1, dropped: 1 }
    expect survey.gate.answer_of(online)?.spelling == "clwyd" and survey.desk_count() == 3
  })
}

test "if two people enter a code while its slip is being corrected, one gets the slip" {
  play(() => {
    Paper { survey, dai, .. } = with_slips()
    (code, people) = (code_for(survey, dai), [joined("dai"), joined("cy")])
    (was, now) =
      (survey.answer("clwyd", :llanfair, :from_70), survey.answer("Clwydd", :llanfair, :from_70))
    editors_turn = each(0..3)
    statuses = tasks.map_index(3, i => {
      turn = (i + editors_turn) % 3
      if turn == 2 {
        return survey.editor.post_call(survey.gate.correcting(dai, was, now)).status()
      }

      people[turn].post_call(Server.moving.enter_code(code)).status()
    })

    is_corrected = statuses[2 - editors_turn] == 200
    expect statuses.count(status => status == 200) == if is_corrected { 2 } else { 1 }
    expect people.filter_map(it => survey.gate.answer_of(it))
      == [if is_corrected { now } else { was }]
    expect survey.desk_count() == 4
  })
}

test "a move happens whole and once, even if the server crashes or its disk fails" {
  play(() => {
    Paper { survey, ann, mair, .. } = with_slips()
    (milk, moving) = (closed_milk(survey, mair), Server.moving.enter_code(code_for(survey, mair)))
    same_call = ann.with_header("idempotency-key", "moving")
    _ = simulate(() => same_call.post_call(moving))
    has_moved = milk.answer_of(ann) is not none
    expect survey.slips_for(milk).is_empty() == has_moved
    expect survey.desk_count() == if has_moved { 3 } else { 4 }
    expect same_call.send(moving) == Outcome { moved: 1, dropped: 1 }
  })
}

// ## Against a model

// One list has every answer, so the model's results can't depend on how any of them came.
type Giver = paper(Int) | account(Int)
data Given { meaning: Int, giver: Giver, answer: Answer }

fn answer_by(given: [Given], meaning: Int, giver: Giver) -> Answer? {
  given.first_where(it => it.meaning == meaning and it.giver == giver)?.answer
}

fn hand_over(edit given: List<Given>, from: Giver, to: Giver) -> Outcome {
  (answered, size) = (given.filter(it => it.giver == to).map(it => it.meaning), given.size)
  given.retain(it => it.giver != from or not answered.has(it.meaning))
  outcome = Outcome { moved: given.count(it => it.giver == from), dropped: size - given.size }
  for edit one in given {
    if one.giver == from { one.giver = to }
  }

  outcome
}

fn tally_of(survey: Survey, given: [Given]) -> tally.Tally {
  replies = given.map(it => tally.Reply {
    spelling: it.answer.spelling,
    word: it.answer.spelling.lower_ascii(),
    village: survey.village_ids.find(it.answer.village_id) else panic("not a village"),
    is_older: it.answer.age_group is :from_50 | :from_70,
  })

  tally.count(replies, survey.village_ids.size)
}

type Step = enter | give | withdraw_slip | close_or_reopen | move_online

test "nobody is counted twice or lost through a long run of slips, answers and moves" (seed: u32) {
  play(() => {
    survey = Survey()
    (editor, accounts) = (copy survey.editor, [joined("ann"), joined("bob")])
    months = [copy survey.gate, posed(editor, "milk", "2027-02"), posed(editor, "a fox", "2026-12")]
    readers = List.filled_by(5, i => survey.add_paper_reader("Reader {i}"))
    var given = List<Given>(), is_closed = [false; 3], is_online = [false; 5]
    var dice = random.new(seed)
    for _ in 0..40 {
      (meaning, reader, account) = (dice.below(3), dice.below(5), dice.below(2))
      word = ["iet", "Iet", "clwyd", "gât"][dice.below(4)]
      answer = survey.answer(word, Place.all[dice.below(4)], AgeGroup.all[dice.below(4)])
      (asked, slip) = (months[meaning], answer_by(given, meaning, :paper(reader)))
      match if dice.below(2) == 0 { Step.enter } else { Step.all[dice.below(5)] } {
        :enter => {
          may = not is_closed[meaning] and not is_online[reader] and slip is none
          reply = editor.post_call(asked.entering(readers[reader], answer))
          expect reply.status() == if may { 200 } else { 400 }
          if may { given.push(Given { meaning, giver: :paper(reader), answer }) }
        }
        :give => {
          may = not is_closed[meaning] and answer_by(given, meaning, :account(account)) is none
          reply = accounts[account].post_call(asked.giving(answer))
          expect reply.status() == if may { 200 } else { 400 }
          if may {
            given.push(Given { meaning, giver: :account(account), answer })
          }
        }
        :withdraw_slip => {
          editor.send(asked.withdrawing_slip(readers[reader], slip else continue))
          given.retain(it => it.meaning != meaning or it.giver != :paper(reader))
        }
        :close_or_reopen => {
          is_closed[meaning] = not is_closed[meaning]
          editor.send(Server.meanings.set_closed(asked.seen_now(editor), is_closed[meaning]))
        }
        :move_online => {
          if replace(edit is_online[reader], true) { continue }
          told = accounts[account].send(Server.moving.enter_code(code_for(survey, readers[reader])))
          expect told == hand_over(edit given, :paper(reader), :account(account))
        }
      }
    }

    for meaning, asked in months {
      expect asked.results().tally == tally_of(survey, given.filter(it => it.meaning == meaning))
      expect editor.send(Server.slips.pile(asked.id)).slips.map(it => it.answer)
        == List.filled_by(5, i => answer_by(given, meaning, :paper(i))).filter_map(it => it)
      for i, client in accounts {
        expect asked.answer_of(client) == answer_by(given, meaning, :account(i))
      }
    }
  })
}

// ## Through the page

test "an editor gets a code at the desk, and a reader enters it on their account page"
    with test_tabs {
  play(() => {
    Paper { survey, mair, .. } = with_slips()
    (milk, online) = (closed_milk(survey, mair), joined("mair"))
    online.send(survey.gate.giving(survey.answer("giât", :llanddewi, :from_70)))
    desk = survey.editor.open_tab("/desk/paper-readers")
    var codes = List<Text>()
    for is_second in [false, true] {
      desk.click("Actions for Mair Jones, Tŷ Isaf")
      desk.click(role(:menuitem, "Get a code"))
      if is_second {
        expect desk.is_visible("Their earlier code will stop working.")
        desk.click(css("dialog button", text: "Get a code"))
      }

      codes.extend(desk.texts(css(".paper-code")))
      desk.click("Done")
      expect desk.texts(css("tbody tr")) == ["Dai Evans", "Mair Jones, Tŷ Isaf Has a code"]
    }

    tab = online.open_tab("/")
    tab.click("Your account")
    tab.click("Enter a code from the editor")
    tab.type("Code from the editor", codes[0])
    tab.click("Use the code")
    expect tab.is_visible("That code doesn’t work. Check it, or ask the editor for a new one.")
    tab.type("Code from the editor", codes[1])
    tab.click("Use the code")
    expect tab.is_visible("1 slip moved to your account. 1 was dropped.")

    tab.visit("/meanings/{milk.id}")
    expect tab.texts(css(".answer p")) == ["Llaeth", "Llanddewi · 70 and over"]
    expect tab.texts(css(".answer button")) == ["Withdraw"]

    wait(5s)
    expect desk.texts(css("tbody tr")) == ["Dai Evans", "Mair Jones, Tŷ Isaf Online"]
    desk.click("Actions for Mair Jones, Tŷ Isaf")
    expect desk.texts(css("[role=menuitem]")) == ["Rename", "Remove"]
    desk.visit("/desk/meanings/{survey.gate.id}/slips")
    desk.type(css("#slip-reader"), "Mair Jones, Tŷ Isaf")
    expect desk.texts(css("[role=option]")) == ["Mair Jones, Tŷ Isaf Online"]
  })
}

test "a code and its outcome are shown even if the first replies are lost" with test_tabs {
  play(() => {
    survey = with_slips().survey
    (desk, tab) =
      (survey.editor.open_tab("/desk/paper-readers"), joined("dai").open_tab("/account"))
    desk.click("Actions for Dai Evans")
    desk.set_network(:lost_reply(1), only: "/_calls/moving/")
    desk.click("Get a code")
    wait(45s)
    tab.type("Code from the editor", desk.texts(css(".paper-code"))[0])
    tab.set_network(:lost_reply(1), only: "/_calls/moving/")
    tab.click("Use the code")
    wait(45s)
    expect tab.is_visible("1 slip moved to your account. None was dropped.")
  })
}

test "the screens for paper are in Welsh too, and fit a small phone" with test_tabs {
  play(() => {
    Paper { survey, dai, .. } = with_slips()
    survey.add_answer("W".repeat(100), survey.answer("w".repeat(40)), by: :paper)
    tab = survey.editor.open_tab("/?lang=cy")
    tab.resize(320, 640)
    for (address, words) in [
      ("/desk/paper-readers", "Darllenydd papur newydd"),
      ("/desk/meanings/{survey.gate.id}/slips"[..], "Cofnodi slip"),
      ("/account", "Cod gan y golygydd"),
    ] {
      tab.visit(address)
      expect tab.is_visible(words) and not tab.overflows_horizontally(css("html"))
    }

    tab.type("Cod gan y golygydd", code_for(survey, dai))
    tab.click("Defnyddio’r cod")
    expect tab.is_visible("Symudwyd 1 slip i’ch cyfrif. Ni hepgorwyd yr un.")
  })
}
