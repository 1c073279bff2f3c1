import tasks
import server/scenarios { anonymous }
import ./account { joined, signed_in }
import ./answers { Survey }
import ./main { play, skip_days }
import ./people { invited }
import ./results { answered_survey }

with scenarios

// Until its three spellings are grouped, giât is behind both of the other words.
fn scattered_survey() -> Survey {
  answered_survey([
    ("iet", 0, :from_70), ("iet", 0, :from_70), ("clwyd", 1, :from_70), ("clwyd", 1, :from_70),
    ("giât", 2, :from_70), ("Giat ", 3, :from_70), ("gât", 3, :from_70),
  ])
}

fn ungrouped(forms: [Str]) -> Seen<List<Filed>> {
  Seen.of(forms.map(form => Filed { form, word: Text(form) }))
}

fn word_counts(survey: Survey) -> List<Text> {
  anonymous()
    .send(Server.results.for_meaning(survey.gate)).tally.words
    .map(it => "{it.text} {it.count}")
}

test "grouping changes the counts, lasts, and leaves each reader's spelling as they typed it" {
  play(() => {
    survey = scattered_survey()
    survey.editor.send(Server.spellings.group(survey.gate, ungrouped(["giat"]), "Giât"))
    survey.editor.send(Server.spellings.group(survey.gate, ungrouped(["gât"]), "giat"))
    skip_days(1)
    joined("latecomer").send(survey.giving(survey.answer("GIAT")))
    expect word_counts(survey) == ["giât 4", "clwyd 2", "iet 2"]
    expect survey.answer_of(signed_in("reader5"))?.spelling == "Giat "
  })
}

test "a spelling that's set aside is kept for its reader, and isn't sent to visitors" {
  play(() => {
    survey = answered_survey([("iet", 0, :from_70), ("twpsyn", 1, :under_30)])
    survey.editor.send(Server.spellings.set_aside(survey.gate, ungrouped(["twpsyn"])))
    expect word_counts(survey) == ["iet 1"]
    expect not anonymous().post_call(Server.results.latest()).contains("twpsyn")
    expect survey.answer_of(signed_in("reader1"))?.spelling == "twpsyn"
    expect survey.editor.send(
      Server.spellings.group(survey.gate, ungrouped(["iet"]), "twpsyn")
    ) fails e and e.message == "That word has been set aside. Choose another."
  })
}

test "of two editors who group one spelling differently at once, the second is told" {
  play(() => {
    survey = scattered_survey()
    (editors, heads) = ([copy survey.editor, invited("nia", :editor).0], ["iet", "clwyd"])
    replies = tasks.map_index(2, i => {
      editors[i].post_call(Server.spellings.group(survey.gate, ungrouped(["gât"]), heads[i]))
    })

    expect replies.count(reply => reply.contains("Another editor has just regrouped")) == 1
    accepted = replies.find_where(reply => reply.status() == 200) else panic("none was accepted")
    expect word_counts(survey)[0] == "{heads[accepted]} 3"
  })
}
