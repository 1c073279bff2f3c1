import tasks
import test_tabs { css, role }
import server/scenarios { TestClient }
import ./helpers/accounts { invited, signed_in }
import ./helpers/meaning_calls { details_of, posed }
import ./main { play, skip_days }

with scenarios

fn statuses(editor: TestClient) -> List<Text> {
  editor.send(Server.meanings.schedule()).meanings
    .map(it => "{it.details.prompt}: {it.status.name}")
}

test "a meaning opens with its month, and stays open until it's closed" {
  play(() => {
    editor = signed_in("admin")
    (_, _, milk) =
      (posed(editor, "gate"), posed(editor, "fox", "2027-04"), posed(editor, "milk", "2026-12"))
    expect statuses(editor) == ["fox: upcoming", "gate: open", "milk: open"]
    milk.close(editor)
    skip_days(31)
    expect statuses(signed_in("admin")) == ["fox: open", "gate: open", "milk: closed"]
  })
}

test "of two editors who pose a meaning for one month at once, one succeeds" {
  play(() => {
    editors = [signed_in("admin"), invited("nia", :editor).0]
    replies = tasks.map_index(2, i => editors[i].post_call(Server.meanings.pose(details_of("{i}"))))
    expect replies.count(reply => reply.status() == 200) == 1
    expect replies.count(reply => reply.contains("That month already has a meaning.")) == 1
  })
}

test "a meaning can't move to a month that's taken, or be removed unseen" {
  play(() => {
    editor = signed_in("admin")
    (gate, _) = (posed(editor, "gate"), posed(editor, "fox", "2027-04"))
    expect editor.send(gate.revising(details_of("gate", "2027-04"))) fails e
      and e.message.starts_with("That month already has")

    as_it_was = gate.seen_now(editor)
    _ = editor.send(gate.revising(details_of("stile")))
    expect editor.send(Server.meanings.remove(as_it_was)) fails e and e.code == "changed_elsewhere"
    editor.send(Server.meanings.remove(gate.seen_now(editor)))
    expect statuses(editor) == ["fox: upcoming"]
  })
}

test "an editor poses, edits, closes and removes meanings at the desk" with test_tabs {
  play(() => {
    tab = signed_in("admin").open_tab("/desk/meanings")
    for prompt in ["a gate", "a fx", "milk"] {
      tab.click(role(:button, "Pose a meaning"))
      tab.type(css("dialog input"), prompt)
      tab.click("Pose it")
    }

    tab.click("Actions for a fx")
    tab.click("Edit")
    tab.type(css("dialog input"), "a fox")
    tab.click("Save")
    tab.click("Actions for a gate")
    tab.click("Close to answers")
    tab.click("Actions for milk")
    tab.click("Remove")
    tab.click("Remove")
    expect tab.texts(css("tbody tr"))
      == ["a fox April 2027 Not yet open 0", "a gate March 2027 Closed 0 Paper slips"]

    tab.click("Actions for a gate")
    tab.click("Reopen")
    expect tab.texts(css("tbody .badge")) == ["Not yet open", "Open"]
  })
}

test "the free months are offered from a year ago to two years ahead, starting at the next"
    with test_tabs {
  play(() => {
    editor = signed_in("admin")
    _ = (posed(editor, "a gate"), posed(editor, "a fox", "2027-04"))
    tab = editor.open_tab("/desk/meanings")
    tab.click(role(:button, "Pose a meaning"))
    month_field = "dialog div > label > select"
    months = tab.texts(css("{month_field} option"))
    expect months.size == 35 and months.first() == "March 2026" and months.last() == "March 2029"
    expect not months.has("March 2027") and not months.has("April 2027")
    expect tab.value(css(month_field)) == "2027-05"
  })
}

test "a closed meaning that's put off to a later month can be reopened in time" with test_tabs {
  play(() => {
    editor = signed_in("admin")
    gate = posed(editor, "a gate")
    gate.close(editor)
    _ = editor.send(gate.revising(details_of("a gate", "2027-04")))

    tab = editor.open_tab("/desk/meanings")
    expect tab.texts(css("tbody .badge")) == ["Not yet open", "Closed"]
    tab.click("Actions for a gate")
    tab.click("Reopen")
    expect tab.texts(css("tbody .badge")) == ["Not yet open"]
    tab.close()
    skip_days(31)
    expect statuses(signed_in("admin")) == ["a gate: open"]
  })
}

test "in its month, a meaning is open unless the desk said that it's closed" with test_tabs {
  play(() => {
    (editor, months) = (signed_in("admin"), ["2027-02", "2027-03", "2027-04"])
    (from, to) = (months[each(0..3)], months[each(0..3)])
    gate = posed(editor, "a gate", from)
    editor.send(Server.meanings.set_closed(gate.seen_now(editor), each(false, true)))
    _ = editor.send(gate.revising(details_of("a gate", to)))

    tab = editor.open_tab("/desk/meanings")
    was_shown_closed = tab.texts(css("tbody .badge")).has("Closed")
    tab.click("Actions for a gate")
    expect tab.is_visible("Reopen") == was_shown_closed
    tab.close()
    skip_days(31)
    expect (statuses(signed_in("admin")) == ["a gate: closed"]) == was_shown_closed
  })
}
