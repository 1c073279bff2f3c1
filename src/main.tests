// Scenes run the real main on a simulated network, disk and clock.
import test_tabs { open_tab }
import web
import server/scenarios
import ./helpers/accounts { joined }  // so that stet eval has it

// Starts the server, with an admin and a mail relay, and runs a scene.
pub fn play(scene: fn()) {
  settings: [Str] = [
    "ADMIN_EMAIL=admin@example.com",
    "ADMIN_PASSWORD=a-password",
    "SMTP={scenarios.mail_relay_address("smtp")}",
    "MAIL_FROM=app@example.com",
    "SITE_URL=https://app.example",
  ]

  scenarios.run(main, settings: settings, scene)
}

// For a test that draws a long scene through the page, which takes seconds for each seed.
pub type Seed = Int where 0 <= it < 16

// Stops the server while the days pass, which is far quicker than simulating it idle.
pub fn skip_days(days: Int) {
  scenarios.kill()
  scenarios.wait(24h * days)
  scenarios.start([])
}

test "a change of language changes nothing else in the address" with scenarios, test_tabs {
  play(() => {
    path = each("/", "/meanings", "/sign-in", "/forgot-password", "/reset")
    (query, fragment) = (each("", "?meaning=milk", "?a=%26+%C3%A2&lang=en"), each("", "#Ab_1-z"))
    tab = open_tab("{path}{query}{fragment}")
    before = apart_from_language(tab.address())
    for (link, other_link) in [("Cymraeg", "English"), ("English", "Cymraeg")] {
      tab.click(link)
      expect tab.is_visible(other_link) and apart_from_language(tab.address()) == before
    }
  })
}

fn apart_from_language(address: Str) -> (Text, List<(Text, Text)>, Text?) {
  (rest, fragment) = address.cut('#')
  query = web.query_pairs(rest).filter(((name, _)) => name != "lang")
  (Text(rest.cut('?').0), query, fragment.map(it => Text(it)))
}
