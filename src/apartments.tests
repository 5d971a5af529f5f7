import test_tabs { css }
import server/scenarios
import ./main { play }
import ./scenes { drawn, give_up_for, joined, play_two_years, resident, rows, signed_in }

test "the manager adds a block and some odd apartments, and none twice" with scenarios, test_tabs {
  play(() => {
    tab = signed_in("manager").open_tab("/apartments")
    expect tab.is_visible("No apartments yet")
    tab.click("Add apartments")
    tab.type("Floors", "2")
    tab.type("Apartments on each floor", "2")
    tab.click("Add 4 apartments")

    tab.click("Add apartments")
    tab.click("By number")
    tab.type("Apartment numbers", "1/2")
    tab.click("Add")
    expect tab.has_text(css("dialog"), "Use up to 12 letters, digits and hyphens")
    tab.type("Apartment numbers", "1001, 202, cob-1")
    tab.click("Add")
    expect tab.is_visible("Added 2 apartments.")
    expect tab.texts(css("tbody .door")) == ["101", "102", "201", "202", "1001", "COB-1"]
  })
}

test "the server refuses a bad label, a repeat, and anyone but a manager" with scenarios {
  play(() => {
    manager = signed_in("manager")
    expect manager.send(Server.apartments.add(["101", "101"])) == 1
    expect manager.send(Server.apartments.add(["101"])) fails e
      and e.message == "None of those apartments is new."
    expect manager.post("/_calls/apartments/add", `{"wanted":["b 1"]}`).contains("Use up to 12")
    expect joined("ana").send(Server.apartments.add(["102"])) fails e and e.kind is :forbidden
  })
}

test "each apartment's chances are listed, and explained by its draws" with scenarios, test_tabs {
  play(() => {
    play_two_years()
    give_up_for("101", drawn(:saint_john, ["101"]).0)
    tab = signed_in("104").open_tab("/apartments")
    expect not tab.is_visible("Add apartments")
    expect rows(tab, "table", 5) == [
      "101 | 101 | 2 | 2 | 3",
      "102 | 102 | 2 | 1 | 2",
      "103 | 103 | 2 | 0 | 1",
      "104 | 104 | 0 | 0 | 1",
    ]

    tab.click(css(".door", text: "101"))
    expect tab.texts(css(".stats .figure")) == ["3", "2", "2"]
    expect tab.texts(css(".attempts a"))
      == ["St. John's Day 2029", "Labor Day 2028", "Easter 2028", "Labor Day 2027", "Easter 2027"]
    expect tab.texts(css(".attempts small"))
      == ["1st of 1", "2nd of 2", "2nd of 2", "1st of 1", "1st of 1"]
    expect tab.texts(css(".attempts .badge"))
      == ["Won, and gave it up", "Lost: +1 chance", "Lost: +1 chance", "Won", "Won"]
  })
}

test "an apartment can be removed only if it has never been used" with scenarios, test_tabs {
  play(() => {
    (manager, _) = (signed_in("manager"), resident("ana", "101"))
    _ = manager.send(Server.apartments.add(["1O2"]))
    office = manager.open_tab("/apartments/1O2")
    office.click("Remove this apartment")
    office.click("Remove")
    expect office.texts(css("tbody .door")) == ["101"]
    expect manager.send(Server.apartments.remove("101")) fails e
      and e.message == "An apartment that has residents, entries or taken dates can't be removed."
  })
}
