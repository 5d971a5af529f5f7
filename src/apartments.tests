import test_tabs { css }
import server/scenarios
import ./account { joined, signed_in }
import ./main { play }

test "the manager adds a block and some odd apartments, and none twice" with scenarios, test_tabs {
  play(() => {
    tab = signed_in("manager").open_tab("/apartments")
    expect tab.is_visible("No apartments yet")
    tab.click("Add apartments")
    tab.type("Floors", "2")
    tab.type("Apartments on each floor", "2")
    tab.click("Add 4 apartments")

    tab.click("Add apartments")
    tab.click("By number")
    tab.type("Apartment numbers", "1/2")
    tab.click("Add")
    expect tab.has_text(css("dialog"), "Use up to 12 letters, digits and hyphens")
    tab.type("Apartment numbers", "1001, 202, cob-1")
    tab.click("Add")
    expect tab.is_visible("Added 2 apartments.")
    expect tab.texts(css("tbody .door")) == ["101", "102", "201", "202", "1001", "COB-1"]
  })
}

test "the server refuses a bad label, a repeat, and anyone but a manager" with scenarios {
  play(() => {
    manager = signed_in("manager")
    expect manager.send(Server.apartments.add(["101", "101"])) == 1
    expect manager.send(Server.apartments.add(["101"])) fails e
      and e.message == "None of those apartments is new."
    expect manager.post("/_calls/apartments/add", `{"wanted":["b 1"]}`).contains("Use up to 12")
    expect joined("ana").send(Server.apartments.add(["102"])) fails e and e.kind is :forbidden
  })
}
