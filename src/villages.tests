import test_tabs { css }
import server/scenarios { TestClient, wait }
import ../share/words { plain_form }
import ./helpers/accounts { signed_in }
import ./helpers/survey { add_villages, removing }
import ./main { play }

with scenarios

fn listed_names(editor: TestClient) -> List<Text> {
  editor.send(Server.villages.list()).map(it => Text(it.name))
}

test "an editor lists villages from the head of the valley down" with test_tabs {
  play(() => {
    tab = signed_in("admin").open_tab("/desk/villages")
    expect tab.is_visible("There are no villages yet. Start with the one highest up the valley.")
    for name in ["Tregaron", "Llanddewi", "Cellan"] {
      tab.type("Next village down", name)
      tab.click("Add village")
    }

    tab.type("Next village down", " tregaron")
    tab.click("Add village")
    expect tab.is_visible("That village is already on the list.")
    expect tab.texts(css(".village-name")) == ["Tregaron", "Llanddewi", "Cellan"]
  })
}

test "an editor renames and removes villages" with test_tabs {
  play(() => {
    editor = signed_in("admin")
    _ = add_villages(editor, ["Tregaron", "Landewi", "Cellan"])
    tab = editor.open_tab("/desk/villages")
    tab.click("Rename Landewi")
    tab.type("Name", "CELLAN")
    tab.click("Save")
    expect tab.is_visible("That village is already on the list.")
    tab.type("Name", "Llanddewi")
    tab.click("Save")
    tab.click("Remove Tregaron")
    tab.click("Remove")
    expect tab.texts(css(".village-name")) == ["Llanddewi", "Cellan"]
  })
}

test "a village that's moved shows in its new place at once, and is saved there" with test_tabs {
  play(() => {
    editor = signed_in("admin")
    _ = add_villages(editor, ["Cellan", "Tregaron", "Llanddewi"])
    tab = editor.open_tab("/desk/villages")
    tab.set_network(:late_request(5s))
    tab.press_in("Move Cellan", "space")
    for key in ["down", "down", "space"] { tab.press(key) }
    expect tab.texts(css(".village-name")) == ["Tregaron", "Llanddewi", "Cellan"]
    wait(10s)
    expect listed_names(editor) == ["Tregaron", "Llanddewi", "Cellan"]
  })
}

test "a move or a removal from a list that's out of date is refused" {
  play(() => {
    editor = signed_in("admin")
    ids = add_villages(editor, ["A", "B", "C", "D"])
    editor.send(Server.villages.move(ids[3], ids[1]))
    editor.send(Server.villages.remove(Seen.of(Village { id: ids[1], name: "B" })))
    expect editor.send(Server.villages.move(ids[0], ids[1])) fails e
      and e.message == "The list has changed. Look at it, and try again."

    _ = editor.send(Server.villages.rename(ids[2], Edit.of("C", "E")))
    expect editor.send(Server.villages.remove(Seen.of(Village { id: ids[2], name: "C" }))) fails e
      and e.code == "changed_elsewhere"
    expect listed_names(editor) == ["A", "D", "E"]
  })
}

test "a village can't be listed again under a name that looks the same" {
  play(() => {
    editor = signed_in("admin")
    ids = add_villages(editor, ["Pont Tre’r-ddôl", "Cellan"])
    twin: VillageName = each("Pont Tre'r-ddôl", "Pont  Tre’r-ddôl", "Pont Tre’r-\u{ad}ddôl")
    refusal = "That village is already on the list."
    expect editor.send(Server.villages.add(twin)) fails e and e.message == refusal
    expect editor.send(Server.villages.rename(ids[1], Edit.of("Cellan", twin))) fails e
      and e.message == refusal
    expect editor.send(Server.villages.rename(ids[0], Edit.of("Pont Tre’r-ddôl", twin))) == twin
  })
}

// An invisible character keeps the accent from moving before the iota, until it's dropped.
test "a name with another's key is refused, even in the rare case that its plain form differs" {
  play(() => {
    (editor, listed, twin) = (signed_in("admin"), "α\u{345}\u{200b}\u{301}", "αι\u{200b}\u{301}")
    expect plain_form(listed) != plain_form(twin)
    _ = add_villages(editor, [listed])
    expect add_villages(editor, [twin]) fails e
      and e.message == "That village is already on the list."
  })
}

type Place = Int where 0 <= it <= 5
type Step = adding | renaming(Place) | moving(Place, Place) | removing(Place)
type Steps = List<Step> where it.size <= 24

test "the villages keep the order that a plain list would" (steps: Steps) {
  play(() => {
    editor = signed_in("admin")
    _ = add_villages(editor, ["D", "C", "B", "A"])
    var model = editor.send(Server.villages.list())
    for number, step in steps {
      name: VillageName = "Village {number}"
      match step {
        :adding => model.push(Village { id: editor.send(Server.villages.add(name)), name })
        :renaming(place) => if model.get(place) is some(village) {
          _ = editor.send(Server.villages.rename(village.id, Edit.of(village.name, name)))
          model[place].name = name
        }
        :moving(from, to) => if from < model.size {
          moved = model.remove(from)
          editor.send(Server.villages.move(moved.id, model.get(to)?.id))
          model.insert(min(to, model.size), moved)
        }
        :removing(place) => if place < model.size {
          editor.send(Server.villages.remove(Seen.of(model.remove(place))))
        }
      }

      expect editor.send(Server.villages.list()) == model
    }
  })
}
