import calls { Edit, Seen }
import test_tabs
import server/access_test { Customer }
import server/request_search
import server/scenarios { TestClient, anonymous }
import server/two_worlds
import ../share/ages { AgeGroup }
import ./answers
import ./helpers/accounts { invited, joined, pending_invitation, signed_in }
import ./helpers/meaning_calls { Posed, details_of, posed }
import ./helpers/survey { Paper, Survey, add_villages, before_slips, removing, with_slips }
import ./main { play }
import ./meanings
import ./moving
import ./paper_readers
import ./people
import ./roles
import ./slips
import ./spellings { Filed }
import ./villages

// This fails if a user can see or change what's another's, or use what's only for editors. It finds
// each export by itself, and the list is of what's meant to be shared.
test "each route keeps users apart" with scenarios {
  set_time_limit(5m)
  access_test.run(play, set_up_with_every_option, [
    :shared("/_calls/account/join"),
    :shared("/_calls/reset/*"),
    :shared("/_calls/results/*"),
    // Everyone answers the same meanings, from the same villages, and may give the same word.
    :shared_input("/_calls/answers/*", "meaning_id"),
    :shared_input("/_calls/answers/*", "village_id"),
    :shared_input("/_calls/answers/*", "spelling"),
    // A paper reader's code works for whoever has it.
    :shared_input("/_calls/moving/enter_code", "code"),
  ])
}

// The test above lets a `:shared` route send anything. Each of the next ones plays a scene twice,
// changing only a secret, and fails if any route then sends an outsider something different.
test "only editors can tell what a reader's email address is" with scenarios {
  set_time_limit(5m)
  two_worlds.run(play, worlds => {
    (admin, (bo, _)) = (signed_in("admin"), invited("bo"))
    _ = worlds.secretly_either(
      owner: admin,
      outsiders: [bo, anonymous()],
      () => admin.post_call(Server.people.invite("Ann", "ann@example.com", :reader)),
      () => admin.post_call(Server.people.invite("Ann", "amy@example.com", :reader)),
    )
  })
}

test "not even an admin can tell which of two readers gave an answer" with scenarios {
  set_time_limit(5m)
  two_worlds.run(play, worlds => {
    (survey, ann, bo, cy) = (Survey(), joined("ann"), joined("bo"), joined("cy"))
    giving = survey.gate.giving(survey.answer("iet"))
    _ = worlds.secretly_either(
      owner: ann,
      outsiders: [copy survey.editor, cy, anonymous()],
      () => ann.post_call(giving),
      () => bo.post_call(giving),
    )
  })
}

// Answers are stored in the order of their readers' ids, which an editor can see. These answers tie
// as words or as spellings, so a list that kept them in that order would give their readers away.
test "nobody else can tell if two readers swap their answers" with scenarios {
  set_time_limit(5m)
  two_worlds.run(play, worlds => {
    (survey, ann, bo) = (Survey(), joined("ann"), joined("bo"))
    milk = posed(survey.editor, "milk", "2027-02")
    pairs = [
      (
        survey.gate.giving(survey.answer("iet", :tregaron, :under_30)),
        survey.gate.giving(survey.answer("clwyd", :llanfair)),
      ),
      (milk.giving(survey.answer("llaeth")), milk.giving(survey.answer("Llaeth"))),
    ]
    _ = worlds.secretly_either(
      owner: ann,
      outsiders: [copy survey.editor, anonymous()],
      () => answer_in_pairs(ann, bo, pairs),
      () => answer_in_pairs(ann, bo, pairs.map(((one, other)) => (other, one))),
    )
  })
}

type Giving = calls.ExportCall<()>

fn answer_in_pairs(
  one: TestClient,
  other: TestClient,
  pairs: [(Giving, Giving)],
) -> scenarios.Reply {
  for (first, second) in pairs {
    one.send(first)
    other.send(second)
  }

  one.post_call(Server.answers.mine(none))
}

test "only editors can tell that next month's meaning has been posed" with scenarios {
  set_time_limit(5m)
  two_worlds.run(play, worlds => {
    (survey, ann) = (Survey(), joined("ann"))
    _ = worlds.secretly(owner: survey.editor, outsiders: [ann, anonymous()], () => {
      survey.editor.post_call(Server.meanings.pose(details_of("a fox", "2027-04")))
    })

    ann.send(survey.gate.giving(survey.answer("iet")))
  })
}

test "only editors can tell what a paper reader is called, or which slip is whose" with scenarios {
  set_time_limit(5m)
  two_worlds.run(play, worlds => {
    Paper { survey, ann, mair, dai, .. } = before_slips()
    (editor, iet) = (survey.editor, survey.answer("Iet", :llanddewi, :from_70))
    _ = worlds.secretly_either(
      owner: editor,
      outsiders: [ann, anonymous()],
      () => {
        editor.send(survey.gate.entering(mair, iet))
        editor.post_call(Server.paper_readers.add("Beti Huws"))
      },
      () => {
        editor.send(survey.gate.entering(dai, iet))
        editor.post_call(Server.paper_readers.add("Wil Huws"))
      },
    )
  })
}

test "the public can't tell whether an answer came on a slip or online" with scenarios {
  set_time_limit(5m)
  two_worlds.run(play, worlds => {
    (Paper { survey, ann, mair, .. }, cy) = (before_slips(), joined("cy"))
    iet = survey.answer("Iet", :llanddewi, :from_70)
    _ = worlds.secretly_either(
      owner: survey.editor,
      outsiders: [ann, anonymous()],
      () => survey.editor.post_call(survey.gate.entering(mair, iet)),
      () => cy.post_call(survey.gate.giving(iet)),
    )
  })
}

test "not even an admin can tell which account has used a code" with scenarios {
  set_time_limit(5m)
  two_worlds.run(play, worlds => {
    (Paper { survey, dai, .. }, cy, di) = (with_slips(), joined("cy"), joined("di"))
    using = Server.moving.enter_code(survey.editor.send(Server.moving.get_code(dai)))
    _ = worlds.secretly_either(
      owner: cy,
      outsiders: [copy survey.editor],
      () => cy.post_call(using),
      () => di.post_call(using),
    )
  })
}

test "visitors and readers are refused everything on paper, and sent no name"
    with scenarios, test_tabs {
  play(() => {
    Paper { survey, ann, dai, .. } = with_slips()
    (outsider, status) = each((anonymous(), 401), (copy ann, 403))
    (gate, clwyd) = (survey.gate, survey.answer("clwyd", :llanfair, :from_70))
    replies = [
      outsider.post_call(Server.paper_readers.list()),
      outsider.post_call(Server.paper_readers.add("Beti Huws")),
      outsider.post_call(Server.paper_readers.rename(dai, Edit.of("Dai Evans", "Dewi"))),
      outsider.post_call(removing(survey.editor, dai)),
      outsider.post_call(Server.slips.pile(gate.id)),
      outsider.post_call(survey.gate.entering(dai, clwyd)),
      outsider.post_call(survey.gate.correcting(dai, clwyd, survey.answer("gât"))),
      outsider.post_call(survey.gate.withdrawing_slip(dai, clwyd)),
      outsider.post_call(Server.moving.get_code(dai)),
    ]
    expect replies.all(reply => reply.status() == status)
    expect anonymous().post_call(Server.moving.enter_code("a code")).status() == 401

    tab = if status == 401 { test_tabs.open_tab("/") } else { ann.open_tab("/") }
    var sent = replies.map(reply => reply.body).join("")
    for address in [
      "/meanings",
      "/meanings/{gate.id}",
      "/account",
      "/desk/paper-readers",
      "/desk/meanings/{gate.id}/slips",
    ] {
      tab.visit(address)
      sent.add("{tab.received_text()}{tab.screen()}")
    }

    expect sent.contains("Llanddewi") and not sent.contains("Mair") and not sent.contains("Dai")
  })
}

test "a reader is refused each of the editor's screens and calls" with scenarios, test_tabs {
  play(() => {
    (survey, ann) = (Survey(), joined("ann"))
    (gate, village_id) = (survey.gate, survey.id_of(:tregaron))
    tab = ann.open_tab("/")
    expect not tab.is_visible("Editor’s desk")
    for screen in [
      "meanings",
      "meanings/{gate.id}",
      "meanings/{gate.id}/slips",
      "villages",
      "paper-readers",
      "people",
    ] {
      tab.visit("/desk/{screen}")
      expect tab.is_visible("That page is for the paper’s editors.")
    }

    village = Seen.of(villages.Village { id: village_id, name: "Tregaron" })
    (meaning, filed) = (gate.seen_now(survey.editor), Seen.of(List<Filed>()))
    replies = [
      ann.post_call(Server.villages.add("Cenarth")),
      ann.post_call(Server.villages.rename(village_id, Edit.of("Tregaron", "Caron"))),
      ann.post_call(Server.villages.move(village_id, none)),
      ann.post_call(Server.villages.remove(village)),
      ann.post_call(Server.meanings.pose(details_of("milk", "2027-05"))),
      ann.post_call(gate.revising(details_of("tea"))),
      ann.post_call(Server.meanings.set_closed(meaning, true)),
      ann.post_call(Server.meanings.remove(meaning)),
      ann.post_call(Server.spellings.group(gate.id, filed, "iet")),
      ann.post_call(Server.spellings.separate(gate.id, filed)),
      ann.post_call(Server.spellings.set_aside(gate.id, filed)),
    ]
    expect replies.all(reply => reply.status() == 403)
  })
}

test "no request breaks a rule or panics" (seed: request_search.Seed) with scenarios {
  set_time_limit(5m)
  request_search.run(play, seed, set_up_briefly)
}

// What an editor may use comes after `except`, so a route that's added later has to refuse them.
const only_for_admins = """
  /_calls/people/* except /_calls/people/list /_calls/people/invite /_calls/people/withdraw
  /_calls/people/set_disabled
  """

fn set_up_with_every_option(name: Str) -> Customer {
  set_up_users(name, corrections: [:from_30, :from_70, :from_50])
}

// The search repeats its set-up so often that each further correction of a slip costs minutes.
fn set_up_briefly(name: Str) -> Customer { set_up_users(name, corrections: [:from_70]) }

// This is called for each of two users, on one server. It uses the exports that the test couldn't
// make work by itself.
fn set_up_users(name: Str, corrections: [AgeGroup]) -> Customer {
  (user, signed_out, admin) = (joined(name), joined("old-{name}"), signed_in("admin"))
  expect signed_out.post("/_calls/sign_out", "").status() == 204
  ((clerk, _), (leaver, leaver_id)) =
    (invited("clerk-{name}", :editor), invited("left-{name}", :editor))
  _ = pending_invitation("late-{name}")  // for the search to withdraw
  (guest_id, _) = pending_invitation("guest-{name}")
  admin.send(Server.people.set_role(guest_id, :editor))
  admin.send(Server.people.withdraw(guest_id))
  for role in [roles.Role.reader, :editor] { admin.send(Server.people.set_role(leaver_id, role)) }
  answer_new_meanings(admin, user, name, corrections)
  Customer {
    people: [user],
    staff: [copy admin, copy clerk],  // They may see every user's data.
    staff_only: [
      "/_calls/people/*", "/_calls/meanings/*", "/_calls/spellings/*", "/_calls/villages/*",
      "/_calls/paper_readers/*", "/_calls/slips/*", "/_calls/moving/get_code",
    ],
    refused: [(signed_out, "/_calls/account/my_name"), (clerk, only_for_admins)],
    leavers: [(leaver, admin.new_call(Server.people.set_disabled(leaver_id, true)))],
  }
}

fn answer_new_meanings(editor: TestClient, reader: TestClient, name: Str, corrections: [AgeGroup]) {
  number = (access_test.names.find(name) else panic("not a customer")) + 1
  village_ids = add_villages(editor, ["Upper {number}", "Lowr {number}", "Spare {number}"])
  _ = editor.send(
    Server.villages.rename(village_ids[1], Edit.of("Lowr {number}", "Lower {number}"))
  )
  editor.send(Server.villages.remove(Seen.of(villages.Village {
    id: village_ids[2],
    name: "Spare {number}",
  })))

  editor.send(Server.villages.move(village_ids[1], village_ids[0]))
  (kept, withdrawn) =
    (posed(editor, "a gate", "2027-0{number}"), posed(editor, "a gate", "2026-0{number}"))
  answer = answers.Answer { spelling: name, village_id: village_ids[0], age_group: :from_50 }
  reader.send(withdrawn.giving(answer))
  reader.send(withdrawn.withdrawing(answer))
  reader.send(kept.giving(answer))
  var saved = copy answer
  for age_group in [AgeGroup.from_30, :from_70, :from_50] {
    saved = reader.send(kept.changing(saved, answers.Answer { ..saved, age_group }))
  }

  regroup(editor, kept)
  use_paper(
    editor,
    reader,
    number,
    kept,
    withdrawn,
    answers.Answer { ..answer, spelling: "iet" },
    corrections,
  )
  fox = posed(editor, "a fx", "2028-01")
  _ = editor.send(fox.revising(details_of("a fox", "2028-02")))
  fox.close(editor)
  editor.send(Server.meanings.remove(fox.seen_now(editor)))
}

fn use_paper(
  editor: TestClient,
  reader: TestClient,
  number: Int,
  answered: Posed,
  unanswered: Posed,
  answer: answers.Answer,
  corrections: [AgeGroup],
) {
  spare = editor.send(Server.paper_readers.add("Bti {number}"))
  _ = editor.send(Server.paper_readers.rename(spare, Edit.of("Bti {number}", "Beti {number}")))
  editor.send(removing(editor, spare))

  mair = editor.send(Server.paper_readers.add("Mair {number}"))
  editor.send(answered.entering(mair, answer))
  var saved = copy answer
  for age_group in corrections {
    saved = editor.send(answered.correcting(mair, saved, answers.Answer { ..saved, age_group }))
  }

  editor.send(answered.withdrawing_slip(mair, saved))
  editor.send(answered.entering(mair, answer))

  // One of these slips moves, and the other is dropped.
  dai = editor.send(Server.paper_readers.add("Dai {number}"))
  for meaning in [answered, unanswered] { editor.send(meaning.entering(dai, answer)) }
  _ = reader.send(Server.moving.enter_code(editor.send(Server.moving.get_code(dai))))
}

fn regroup(editor: TestClient, meaning: Posed) {
  editor.send(meaning.grouping(["giat"], "giât"))
  editor.send(Server.spellings.set_aside(meaning.id, giat_seen_as("giât")))
  editor.send(Server.spellings.separate(meaning.id, giat_seen_as(none)))
}

fn giat_seen_as(word: Text?) -> Seen<List<Filed>> { Seen.of([Filed { form: "giat", word }]) }
