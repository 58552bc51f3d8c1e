// Scenes run the real main on a simulated network, disk and clock.
import test_tabs { css }
import server/scenarios
import ./account { signed_in }  // so that stet eval has it
import ./busy_day { busy_day }

// Starts the server and runs a scene.
pub fn play(scene: fn()) {
  settings: [Str] = [
    "ADMIN_EMAIL=admin@example.com",
    "ADMIN_PASSWORD=a-password",
    "SMTP={scenarios.mail_relay_address("smtp")}",
    "MAIL_FROM=app@example.com",
    "SITE_URL=https://app.example",
  ]

  scenarios.run(main, settings: settings, scene)
}

test "no screen breaks under random clicking and typing" with scenarios, test_tabs {
  set_time_limit(3m)
  play(() => {
    plant = busy_day()
    person = if each(true, false) { copy plant.olga } else { copy plant.quinn }
    person.open_tab(each("/", "/pallets", "/failures/4", "/pallets/SG-0418", "/checks", "/stops"))
      .run_random_steps(25)
  })
}

// A passing check's dot is let off, since the Checks screen has all that its tooltip says.
test "every tooltip is on something that the keyboard can reach" with scenarios, test_tabs {
  play(() => {
    tab = busy_day().quinn.open_tab("/")
    for path in [
      "/", "/pallets", "/failures/4", "/pallets/SG-0418", "/checks", "/stops", "/lines",
    ] {
      tab.visit(path)
      expect tab.count(css("[data-tip]:not(a, button, [tabindex], .dot)")) == 0
    }
  })
}
