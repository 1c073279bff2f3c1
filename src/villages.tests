import test_tabs { css, open_tab }
import server/scenarios { anonymous }
import ./account { joined, signed_in }
import ./main { play }

with scenarios

test "an editor lists villages from the head of the valley down" with test_tabs {
  play(() => {
    tab = signed_in("admin").open_tab("/desk/villages")
    expect tab.is_visible("There are no villages yet. Start with the one highest up the valley.")
    for name in ["Tregaron", "Llanddewi", "Cellan"] {
      tab.type("Next village down", name)
      tab.click("Add village")
    }

    tab.type("Next village down", " tregaron")
    tab.click("Add village")
    expect tab.is_visible("That village is already on the list.")
    expect tab.texts(css(".village-name")) == ["Tregaron", "Llanddewi", "Cellan"]
  })
}
