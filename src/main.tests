// Scenes run the real main on a simulated network, disk and clock.
import server/scenarios
import ./scenes { joined }  // so that stet eval has it

// Starts the server and runs a scene.
pub fn play(scene: fn()) {
  play_with(scenarios.mail_relay_address("smtp"), scenarios.no_service, scene)
}

// The same, with a mail relay of the test's own, which `serve_relay` runs.
pub fn play_with(relay: Str, serve_relay: concurrent fn(), scene: fn()) {
  // Put any settings that the server needs here, as in "LIMIT=5".
  settings: [Str] = [
    "ADMIN_EMAIL=manager@example.com",
    "ADMIN_PASSWORD=a-password",
    "SMTP={relay}",
    "MAIL_FROM=app@example.com",
    "SITE_URL=https://app.example",
  ]

  scenarios.run(main, settings: settings, beside: serve_relay, scene)
}
