// Scenes run the real main on a simulated network, disk and clock.
import test_tabs { BrowserTab, css }
import server/scenarios
import ./account { joined, signed_in }     // so that stet eval has them
import ./failures { locked_lab, mark_as }  // so that stet eval has them
import ./orders { cancel_as, order }       // so that stet eval has them
import ./people { invited }                // so that stet eval has it
import ./production { lock_run, march }    // so that stet eval has them
import ./remakes { remake }                // so that stet eval has it

// Starts the server and runs a scene. Put any settings that the server needs here, as in "LIMIT=5".
pub fn play(scene: fn()) {
  settings: [Str] = [
    "ADMIN_EMAIL=admin@example.com",
    "ADMIN_PASSWORD=a-password",
    "SMTP={scenarios.mail_relay_address("smtp")}",
    "MAIL_FROM=app@example.com",
    "SITE_URL=https://app.example",
  ]

  scenarios.run(main, settings: settings, scene)
}

// Each row of the screen's table, with "|" between the cells that aren't blank.
pub fn rows(tab: BrowserTab) -> List<Text> {
  List.filled_by(tab.count(css("tbody tr")), i => {
    tab.texts(css("tbody tr:nth-child({i + 1}) td")).filter(cell => not cell.is_blank()).join(" | ")
  })
}
