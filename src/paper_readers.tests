import tasks
import test_tabs { css, role }
import server/scenarios { TestClient }
import ./helpers/accounts { invited, signed_in }
import ./helpers/survey { removing }
import ./main { play }

with scenarios

const name_is_taken = "There’s already a paper reader with that name."

fn listed_names(editor: TestClient) -> List<Text> {
  editor.send(Server.paper_readers.list()).map(it => Text(it.reader.name))
}

test "no two paper readers have the same name, compared as spellings are" {
  play(() => {
    editor = signed_in("admin")
    mair = editor.send(Server.paper_readers.add("Mair Jones, Tŷ Isaf"))
    other = editor.send(Server.paper_readers.add("Mair Jones, Y Felin"))
    for twin in ["mair jones, TŶ ISAF", " Mair  Jones, Ty\u{302} I\u{200b}saf"] {
      expect editor.send(Server.paper_readers.add(twin)) fails e and e.message == name_is_taken
      renaming = Server.paper_readers.rename(other, Edit.of("Mair Jones, Y Felin", twin))
      expect editor.send(renaming) fails e and e.message == name_is_taken
    }

    _ = editor.send(Server.paper_readers.add("Mair Jones, Ty Isaf"))
    recasing = Edit.of<PaperName>("Mair Jones, Tŷ Isaf", "Mair Jones, Tŷ isaf")
    _ = editor.send(Server.paper_readers.rename(mair, recasing))
    expect listed_names(editor)
      == ["Mair Jones, Ty Isaf", "Mair Jones, Tŷ isaf", "Mair Jones, Y Felin"]
  })
}

test "a name may be as long as the limit, even if its plain form is far longer" {
  play(() => {
    (editor, name) = (signed_in("admin"), each("ŵ", "\u{fdfa}").repeat(100))
    _ = editor.send(Server.paper_readers.add(name))
    expect listed_names(editor) == [name]
  })
}

test "of two editors who add one name at once, one succeeds" {
  play(() => {
    editors = [signed_in("admin"), invited("nia", :editor).0]
    replies = tasks.map_index(2, i => editors[i].post_call(Server.paper_readers.add("Dai Evans")))
    expect replies.count(reply => reply.contains(name_is_taken)) == 1
    expect listed_names(editors[0]) == ["Dai Evans"]
  })
}

test "a screen that's out of date can't rename or remove a paper reader" {
  play(() => {
    editor = signed_in("admin")
    id = editor.send(Server.paper_readers.add("Dai"))
    removal = removing(editor, id)
    _ = editor.send(Server.paper_readers.rename(id, Edit.of("Dai", "Dai Evans")))
    expect editor.send(removal) fails e and e.code == "changed_elsewhere"
    expect editor.send(Server.paper_readers.rename(id, Edit.of("Dai", "Dewi"))) fails _
    expect listed_names(editor) == ["Dai Evans"]
  })
}

test "an editor adds, searches, renames and removes paper readers" with test_tabs {
  play(() => {
    (tab, names) = (signed_in("admin").open_tab("/desk/villages"), css("tbody td:first-child"))
    tab.click("Paper readers")
    expect tab.is_visible("There are no paper readers yet.")
    for name in ["Mair Jones, Tŷ Isaf", "Dai Evns", "Beti Huws", "beti huws"] {
      tab.type("New paper reader", name)
      tab.click("Add")
    }

    expect tab.is_visible(name_is_taken)
    expect tab.texts(names) == ["Beti Huws", "Dai Evns", "Mair Jones, Tŷ Isaf"]

    tab.click("Actions for Dai Evns")
    tab.click("Rename")
    tab.type(role(:field, "Name"), "Dai Evans")
    tab.click("Save")
    tab.click("Actions for Beti Huws")
    tab.click("Remove")
    tab.click("Remove")
    expect tab.texts(names) == ["Dai Evans", "Mair Jones, Tŷ Isaf"]

    tab.type("Search", "ty isaf")
    expect tab.texts(names) == ["Mair Jones, Tŷ Isaf"]
  })
}
