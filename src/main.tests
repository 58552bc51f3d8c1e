// Scenes run the real main on a simulated network, disk and clock.
import test_tabs
import server/scenarios
import ./account { signed_in }  // so that stet eval has it
import ./busy_day { busy_day }

// Starts the server and runs a scene.
pub fn play(scene: fn()) {
  settings: [Str] = [
    "ADMIN_EMAIL=admin@example.com",
    "ADMIN_PASSWORD=a-password",
    "SMTP={scenarios.mail_relay_address("smtp")}",
    "MAIL_FROM=app@example.com",
    "SITE_URL=https://app.example",
  ]

  scenarios.run(main, settings: settings, scene)
}

test "no screen breaks under random clicking and typing" with scenarios, test_tabs {
  set_time_limit(3m)
  play(() => {
    plant = busy_day()
    person = if each(true, false) { copy plant.olga } else { copy plant.quinn }
    person.open_tab(each("/", "/pallets", "/failures/4", "/pallets/SG-0418", "/checks"))
      .run_random_steps(25)
  })
}
