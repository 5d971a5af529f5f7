// Scenes run the real main on a simulated network, disk and clock.
import test_tabs { css, open_tab, role }
import server/scenarios { checkpoint, kill, start }
import ./scenes { joined }  // so that stet eval has it
import ./scenes { go_to, mailed_code, sign_in_by_form }

// Starts the server and runs a scene.
pub fn play(scene: fn()) {
  play_with(scenarios.mail_relay_address("smtp"), scenarios.no_service, scene)
}

// The same, with a mail relay of the test's own, which `serve_relay` runs.
pub fn play_with(relay: Str, serve_relay: concurrent fn(), scene: fn()) {
  // Put any settings that the server needs here, as in "LIMIT=5".
  settings: [Str] = [
    "ADMIN_EMAIL=manager@example.com",
    "ADMIN_PASSWORD=a-password",
    "SMTP={relay}",
    "MAIL_FROM=app@example.com",
    "SITE_URL=https://app.example",
  ]

  scenarios.run(main, settings: settings, beside: serve_relay, scene)
}

test "a new manager holds a first draw, as README.md says" with scenarios, test_tabs {
  play(() => {
    office = open_tab("/")
    sign_in_by_form(office, "manager", "a-password")
    office.click("Apartments")
    office.click("Add apartments")
    office.click("By number")
    office.type("Apartment numbers", "101, 102")
    office.click("Add")

    office.click("People")
    office.click("Actions for manager@example.com")
    office.click("Assign to an apartment")
    office.type("Their apartment", "101")
    office.click(role(:option, "101"))
    office.click("Assign")

    since = checkpoint()
    office.click("Invite someone")
    office.type("Their name", "Bia")
    office.type("Their email", "bia@example.com")
    office.type("Their apartment", "102")
    office.click(role(:option, "102"))
    office.click("Invite")
    bia = open_tab("/reset#{mailed_code("bia", since)}", browser: "private")
    bia.type("Password", "her-own-password")
    bia.click("Set password")
    bia.click("Sign in with it")
    sign_in_by_form(bia, "bia", "her-own-password")

    office.click("Draws")
    office.click("Open a draw")
    office.type("Holiday", "Easter, Mar 28, 2027")
    office.type("Planned day of the draw", "2027-03-05")
    office.click("Open entries")
    office.click("Enter 101 for Easter 2027")
    expect test_tabs.becomes_true(5s, () => bia.is_visible("Enter 102 for Easter 2027"))
    bia.click("Enter 102 for Easter 2027")
    expect office.is_visible("You can close entries from Mar 5.")

    kill()
    go_to("2027-03-05", at: 0s)
    start([])
    office.reload()
    office.click("Close entries and draw")
    office.click("Draw now")
    order = office.texts(css(".order .door"))
    expect order.sorted() == ["101", "102"] and office.is_visible("Step 1 of 2")
    expect office.is_visible("Apartment {order[0]} has the party room")
    office.screenshot("first-draw")
  })
}
