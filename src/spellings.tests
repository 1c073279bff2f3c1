import random
import tasks
import test_tabs { BrowserTab, css, role }
import server/scenarios { anonymous, wait }
import ../share/ages { AgeGroup }
import ./helpers/accounts { invited, joined, signed_in }
import ./helpers/survey { Place, Survey, answered_survey }
import ./main { Seed, play, skip_days }
import ./results

with scenarios

// Until its three spellings are grouped, giât is behind both of the other words.
fn scattered_survey() -> Survey {
  answered_survey([
    (2, "iet", :tregaron, :from_70), (2, "clwyd", :llanddewi, :from_70),
    (1, "giât", :llanfair, :from_70), (1, "Giat ", :cellan, :from_70),
    (1, "gât", :cellan, :from_70),
  ])
}

fn word_counts(survey: Survey) -> List<Text> {
  survey.gate.results().tally.words.map(it => "{it.text} {it.count}")
}

test "grouping changes the counts, lasts, and leaves each reader's spelling as they typed it" {
  play(() => {
    survey = scattered_survey()
    survey.editor.send(survey.gate.grouping(["giat"], "Giât"))
    survey.editor.send(survey.gate.grouping(["gât"], "giat"))
    skip_days(1)
    joined("latecomer").send(survey.gate.giving(survey.answer("GIAT")))
    expect word_counts(survey) == ["giât 4", "clwyd 2", "iet 2"]
    expect survey.gate.answer_of(signed_in("reader5"))?.spelling == "Giat "
  })
}

test "a group can be renamed after one of its other spellings" {
  play(() => {
    survey = scattered_survey()
    survey.editor.send(survey.gate.grouping(["giât", "gât"], "giat"))
    head = Filed { form: "giat", word: "giat", followers: ["giât", "gât"] }
    survey.editor.send(Server.spellings.group(survey.gate.id, Seen.of([head]), "giât"))
    expect word_counts(survey) == ["giât 3", "clwyd 2", "iet 2"]
  })
}

test "a spelling that's set aside is kept for its reader, and isn't sent to visitors" {
  play(() => {
    survey =
      answered_survey([(1, "iet", :tregaron, :from_70), (1, "twpsyn", :llanddewi, :under_30)])
    survey.editor.send(survey.gate.setting_aside(["twpsyn"]))
    expect word_counts(survey) == ["iet 1"]
    expect not anonymous().post_call(Server.results.latest()).contains("twpsyn")
    expect survey.gate.answer_of(signed_in("reader1"))?.spelling == "twpsyn"
    expect survey.editor.send(survey.gate.grouping(["iet"], "twpsyn")) fails e
      and e.message == "That word has been set aside. Choose another."
  })
}

test "of two editors who group one spelling differently at once, the second is told" {
  play(() => {
    survey = scattered_survey()
    (editors, heads) = ([copy survey.editor, invited("nia", :editor).0], ["iet", "clwyd"])
    replies = tasks.map_index(2, i => {
      editors[i].post_call(survey.gate.grouping(["gât"], heads[i]))
    })

    expect replies.count(reply => reply.contains("Another editor has just regrouped")) == 1
    accepted = replies.find_where(reply => reply.status() == 200) else panic("none was accepted")
    expect word_counts(survey)[0] == "{heads[accepted]} 3"
  })
}

// ## At size

// Spellings of the greatest length, whose last `varied` letters are drawn at random.
fn junk(count: Size, varied: Size) -> List<Text> {
  var dice = random.new(1)
  letters = ["â", "ê", "î", "ô", "ŵ", "ŷ", "b", "c", "d", "f"]
  List.filled_by(count, _ => {
    "ŵ".repeat(40 - varied) + List.filled_by(varied, _ => Text(letters[dice.below(10)])).join("")
  })
}

const request_limits = tasks.Limits { cpu: :total(10s) }

test "a flood of junk can be listed and counted within a request's limits, however it's filed" {
  forms = junk(3000, each(40, 12))
  var groups = Grouping {}
  for form in forms[..each(0, 1500)] { groups.filings[form] = :under("junk") }
  for form in forms[forms.size - each(0, 1500)..] { groups.filings[form] = :set_aside }
  expect tasks.isolated(limits: request_limits, () => listing(forms, groups)).size == 3000

  replies =
    forms.map(form => tally.Reply { spelling: form, word: form, village: 0, is_older: true })
  expect tasks.isolated(limits: request_limits, () => tally.count(replies, 30)).words.size == 3000
}

// ## Against a model

// The editor sorts the spellings into trays. The one with no name has what's been set aside.
data Tray { name: Text?, forms: List<Text> }

fn tray_of(trays: [Tray], form: Text) -> Text? {
  copy (trays.first_where(tray => tray.forms.has(form)) else panic("it's in no tray")).name
}

fn filed_in(trays: [Tray], form: Text) -> Filed {
  named_after_it = trays.filter(tray => tray.name == form).flat_map(tray => copy tray.forms)
  Filed {
    form,
    word: tray_of(trays, form),
    followers: named_after_it.filter(it => it != form).sorted(),
  }
}

fn put_in_tray(edit trays: List<Tray>, forms: [Text], name: Text?) {
  if not trays.any(tray => tray.name == name) { trays.push(Tray { name, forms: [] }) }
  for edit tray in trays {
    tray.forms.retain(form => not forms.has(form))
    if tray.name == name { tray.forms.extend(forms) }
  }
}

// Ticking the spelling that a tray is named after picks up the whole tray.
fn picked_up(trays: [Tray], ticked: [Text]) -> List<Text> {
  trays.flat_map(tray => {
    tray.forms.filter(form => ticked.has(form) or ticked.any(it => tray.name == it))
  })
}

type Step = grouping | separating | setting_aside

test "groups stay whole through a long run of grouping, separating and setting aside" (seed: u32) {
  play(() => {
    given: List<Text> = ["clwyd", "gât", "giat", "giât", "iet", "llidiart"]
    names = given + ["porth"]  // An editor can name a group with a spelling that nobody gave.
    survey = answered_survey(given.map(form => (1, form[..], Place.tregaron, AgeGroup.from_70)))
    var trays = names.map(name => Tray { name, forms: [name] }), dice = random.new(seed)
    for _ in 0..60 {
      ticked = given.filter(_ => dice.below(4) == 0)
      seen = Seen.of(ticked.map(form => filed_in(trays, form)))
      moving = picked_up(trays, ticked)
      match [Step.grouping, :grouping, :grouping, :separating, :setting_aside][dice.below(5)] {
        :grouping => {
          named = names[dice.below(names.size)]
          tray = if moving.has(named) { some(named) } else { tray_of(trays, named) }
          call = Server.spellings.group(survey.gate.id, seen, named)
          if tray is none {
            expect survey.editor.send(call) fails e and e.message.contains("has been set aside")
          } else {
            survey.editor.send(call)
            put_in_tray(edit trays, moving, tray)
          }
        }
        :separating => {
          survey.editor.send(Server.spellings.separate(survey.gate.id, seen))
          for form in ticked { put_in_tray(edit trays, [form], form) }
        }
        :setting_aside => {
          survey.editor.send(Server.spellings.set_aside(survey.gate.id, seen))
          put_in_tray(edit trays, moving, none)
        }
      }

      listed = survey.editor.send(Server.spellings.sheet(survey.gate.id)).spellings
      expect listed.map(it => it.filed) == given.sorted().map(form => filed_in(trays, form))
      sizes = names.map(name => (name, given.count(form => tray_of(trays, form) == name)))
      expect word_counts(survey).sorted()
        == sizes.filter(it => it.1 > 0).map(((name, size)) => "{name} {size}").sorted()
    }
  })
}

// ## Through the page

test "an editor groups spellings, and the boundary moves" with test_tabs {
  play(() => {
    tab = scattered_survey().editor.open_tab("/")
    expect tab.has_text(css("#everyone .verdict"), "iet gives way to clwyd between Tregaron and")
    tab.click("Editor’s desk")
    expect tab.texts(css("tbody tr")) == ["a gate March 2027 Open 7 Group spellings Paper slips"]
    tab.click("Group spellings")
    for form in ["giat", "giât"] { tab.click("Select {form}") }
    tab.click(role(:button, "Group as one word"))
    tab.type(css("dialog input"), "giât")
    tab.click("Group them")
    tab.click("Count gât as giât")
    expect tab.texts(css("tbody tr"))
      == ["clwyd 2 clwyd", "iet 2 iet", "giat 1 giât", "giât 1 giât", "gât 1 giât"]

    tab.click("See the results")
    expect tab.texts(css("#everyone .verdict"))
      == ["clwyd gives way to giât between Llanddewi and Llanfair."]
    expect tab.texts(css("tbody tr"))[0] == "giât 3 43% Giat (1), giât (1), gât (1)"
  })
}

test "an editor sets spellings aside, and brings one back" with test_tabs {
  play(() => {
    survey = scattered_survey()
    tab = survey.editor.open_tab("/desk/meanings/{survey.gate.id}")
    for form in ["iet", "gât"] { tab.click("Select {form}") }
    tab.click("Set aside")
    expect tab.texts(css("tbody .badge")) == ["Not counted", "Not counted"]
    tab.click("Select gât")
    tab.click("Count separately")
    tab.click("See the results")
    expect tab.is_visible("Answers that the editor has set aside: 2")
    expect tab.texts(css("tbody tr"))[0] == "clwyd 2 40% clwyd (2)"
  })
}

test "a spelling that was regrouped after it was ticked isn't set aside" with test_tabs {
  play(() => {
    survey = scattered_survey()
    tab = invited("nia", :editor).0.open_tab("/desk/meanings/{survey.gate.id}")
    tab.click("Select gât")
    survey.editor.send(survey.gate.grouping(["gât"], "iet"))
    wait(10s)
    tab.click("Set aside")
    expect tab.screen().contains("Another editor has just regrouped")
    expect word_counts(survey)[0] == "iet 3"
  })
}

test "a group that formed under a spelling after it was ticked isn't set aside" with test_tabs {
  play(() => {
    survey = scattered_survey()
    tab = invited("nia", :editor).0.open_tab("/desk/meanings/{survey.gate.id}")
    tab.click("Select gât")
    survey.editor.send(survey.gate.grouping(["giat", "giât"], "gât"))
    wait(10s)
    tab.click("Set aside")
    expect word_counts(survey)[0] == "gât 3"
    expect tab.screen().contains("Another editor has just regrouped")

    tab.click("Select gât")
    tab.click("Set aside")
    expect word_counts(survey) == ["clwyd 2", "iet 2"]
  })
}

test "a spelling that was filed by mistake can be freed after its answer has gone" with test_tabs {
  play(() => {
    survey = scattered_survey()
    survey.editor.send(
      each(survey.gate.setting_aside(["giât"]), survey.gate.grouping(["giât"], "iet"))
    )
    signed_in("reader4").send(survey.gate.withdrawing(survey.answer("giât", :llanfair, :from_70)))

    tab = survey.editor.open_tab("/desk/meanings/{survey.gate.id}")
    tab.click("Select giât")
    tab.click("Count separately")
    expect not tab.is_visible("Select giât")
    survey.editor.send(survey.gate.grouping(["giat", "gât"], "giât"))
    expect word_counts(survey) == ["clwyd 2", "giât 2", "iet 2"]
  })
}

test "the spelling that a group is named after leaves the list with its last answer"
    with test_tabs {
  play(() => {
    survey = answered_survey([(2, "giat", :tregaron, :from_70)], by: :paper)
    (ann, hers) = (joined("ann"), survey.answer("giât"))
    ann.send(survey.gate.giving(hers))
    tab = survey.editor.open_tab("/desk/meanings/{survey.gate.id}")
    expect name_offered_for(tab, ["giât", "giat"]) == "giat"
    expect tab.texts(css("dialog h2")) == ["giat, giât"]
    tab.type(css("dialog input"), "giât")
    tab.click("Group them")

    ann.send(survey.gate.withdrawing(hers))
    wait(5s)
    expect tab.texts(css("tbody tr")) == ["giat 2 giât"]
    tab.click("See the results")
    expect tab.texts(css("tbody tr")) == ["giât 2 100% giat (2)"]
  })
}

// ## The name that's offered for a group

// 5 giât, 4 clwyd, 3 giat, 2 gât and 1 iat, with giât, giat and gât grouped under `name`.
fn grouped_gates(name: Spelling) -> Survey {
  survey = answered_survey(
    [
      (5, "giât", :tregaron, :from_70), (4, "clwyd", :cellan, :from_70),
      (3, "giat", :llanddewi, :from_70), (2, "gât", :llanfair, :from_70),
      (1, "iat", :llanfair, :from_70),
    ],
    by: :paper,
  )
  survey.editor.send(survey.gate.grouping(["giât", "giat", "gât"], name))
  survey
}

// Leaves the dialog open.
fn name_offered_for(tab: BrowserTab, ticked: [Text]) -> Text {
  for form in ticked { tab.click("Select {form}") }
  tab.click(role(:button, "Group as one word"))
  tab.value(css("dialog input"))
}

test "a spelling that's ticked with one from a group is offered that group's name" with test_tabs {
  play(() => {
    survey = grouped_gates("gate")
    tab = survey.editor.open_tab("/desk/meanings/{survey.gate.id}")
    expect name_offered_for(tab, ["giât", "iat"]) == "gate"
    is_accepted = each(true, false)
    if not is_accepted { tab.type(css("dialog input"), "giât") }
    tab.click("Group them")
    expect word_counts(survey).join(", ")
      == if is_accepted { "gate 11, clwyd 4" } else { "giât 6, gate 5, clwyd 4" }
  })
}

test "a group's name is offered even if its own spelling isn't ticked, or another is commoner"
    with test_tabs {
  play(() => {
    survey = grouped_gates("giât")
    tab = survey.editor.open_tab("/desk/meanings/{survey.gate.id}")
    expect name_offered_for(tab, ["clwyd", "gât"]) == "giât"
    tab.click("Cancel")
    expect name_offered_for(tab, ["clwyd", "iat"]) == "clwyd"
    tab.click("Cancel")
    expect name_offered_for(tab, ["giat", "iat"]) == "giât"
    tab.click("Group them")
    expect word_counts(survey) == ["giât 11", "clwyd 4"]
  })
}

test "of two groups, the name offered goes by the commoner ticked spelling" with test_tabs {
  play(() => {
    survey = grouped_gates("giât")
    survey.editor.send(survey.gate.grouping(["clwyd", "iat"], "clwyd"))
    tab = survey.editor.open_tab("/desk/meanings/{survey.gate.id}")
    expect name_offered_for(tab, ["iat", "gât"]) == "giât"
  })
}

test "on a tie, the name offered goes by the spellings from A to Z, whatever their accents"
    with test_tabs {
  play(() => {
    survey = scattered_survey()
    for (form, name) in [("gât", "porth"), ("giat", "adwy")] {
      survey.editor.send(survey.gate.grouping([form], name))
    }

    tab = survey.editor.open_tab("/desk/meanings/{survey.gate.id}")
    expect name_offered_for(tab, each(["giat", "gât"], ["gât", "giat"])) == "porth"
  })
}

test "accepting the name offered never splits the only group that was ticked" (seed: Seed)
    with test_tabs {
  set_time_limit(120s)
  play(() => {
    given: List<Text> = ["clwyd", "gât", "giat", "giât", "iet", "llidiart"]  // from A to Z
    names = given + ["porth", "adwy"]
    var trays = names.map(name => Tray { name, forms: [name] }), dice = random.new(seed)
    counts = Map.of(given, form => (form, 1 + dice.below(3)))
    rows = given.map(form => (counts[form], form[..], Place.tregaron, AgeGroup.from_70))
    survey = answered_survey(rows, by: :paper)

    // Any spelling may start in a group, or be set aside.
    for form in given {
      seen: Seen<List<Filed>> = Seen.of([filed_in(trays, form)])
      (moving, name) = (picked_up(trays, [form]), names[dice.below(names.size)])
      if dice.below(8) == 0 {
        survey.editor.send(Server.spellings.set_aside(survey.gate.id, seen))
        put_in_tray(edit trays, moving, none)
      } else if dice.below(3) > 0 and tray_of(trays, name) == name {
        survey.editor.send(Server.spellings.group(survey.gate.id, seen, name))
        put_in_tray(edit trays, moving, name)
      }
    }

    tab = survey.editor.open_tab("/desk/meanings/{survey.gate.id}")
    for _ in 0..3 {
      ticked = given.filter(_ => dice.below(3) == 0)
      commonest_first = ticked.sorted_by(form => -counts[form])
      commonest = commonest_first.first() else continue
      touched = commonest_first.filter_map(form => {
        trays
          .first_where(it => it.forms.has(form) and it.name is not none and it.forms.size > 1)
          .map(it => copy it)
      })

      name = name_offered_for(tab, ticked)
      if touched.first() is some(group) {
        expect group.name == name
      } else {
        expect ticked.has(name) and counts[name] == counts[commonest]
      }

      tab.click("Group them")
      wait(1s)
      listed = survey.editor.send(Server.spellings.sheet(survey.gate.id)).spellings
      if touched.first() is some(group) and touched.all(it => it == group) {
        together = listed.filter(it => group.forms.has(it.filed.form) or ticked.has(it.filed.form))
        expect together.all(it => it.filed.word == group.name)
      }

      put_in_tray(edit trays, picked_up(trays, ticked), name)
      expect listed.all(it => it.filed.word == tray_of(trays, it.filed.form))
    }
  })
}
