import test_tabs { css }
import server/scenarios
import ./main { play }
import ./scenes {
  close_draw, drawing_of, drawn, enter_for, go_to, go_to_planned_day, joined, opened,
  play_two_years, populate, resident, rows, signed_in,
}

test "an open draw shows everyone's tickets, weights and odds" with scenarios, test_tabs {
  play(() => {
    play_two_years()
    date = opened(:easter)
    enter_for(["103", "102", "101"], [date])
    tab = signed_in("104").open_tab("/draws/{date}")
    expect tab.texts(css(".bowl li")) == ["101 #1–3", "103 #4"]
    expect rows(tab, ".weights", 4)
      == ["101 | 2 | 3 | 75%", "102 Won last year | 1 | 2 | Goes last", "103 | 0 | 1 | 25%"]
    expect tab.is_visible("You'd have 1 chance, or 20% odds so far.")

    tab.click("Enter 104 for Easter 2029")
    expect tab.is_visible("You have 1 chance, or 20% odds so far.")
    expect signed_in("101").open_tab("/").is_visible("You have 3 chances, or 60% odds so far.")
    expect signed_in("102").open_tab("/").texts(css(".own-odds"))
      == ["102 won last year, so it comes after every other entrant."]
  })
}

test "a resident watches the draw being made, and steps through it" with scenarios, test_tabs {
  play(() => {
    play_two_years()
    date = opened(:easter)
    enter_for(["101", "102", "103"], [date])
    go_to_planned_day(date)
    tab = signed_in("102").open_tab("/draws/{date}")
    close_draw(date)
    expect test_tabs.becomes_true(5s, () => tab.is_visible("Checked on your device"))

    // 101 has the first three tickets, and 103 has the fourth.
    steps = drawing_of(signed_in("104"), date).steps
    (first, second, left) = if steps[0].ticket <= 3 { ("101", "103", 1) } else { ("103", "101", 3) }
    expect tab.is_visible("Apartment {first} has the party room")
    expect tab.is_visible("You came 3rd of 3, which earns you another chance.")
    expect tab.texts(css(".order .door")) == [Text(first), Text(second), "102"]
    expect tab.texts(css(".order .muted"))
      == ["Ticket {steps[0].ticket} of 4", "Ticket {steps[1].ticket} of {left}", "Won last year"]

    // These are the weights that were drawn with, though two apartments have lost again since.
    expect rows(tab, ".weights", 4)
      == ["101 | 2 | 3 | 75%", "102 Won last year | 1 | 2 | Goes last", "103 | 0 | 1 | 25%"]

    expect tab.texts(css(".bowl li")) == ["101 #1–3", "103 #4"]
    expect tab.texts(css(".bowl .drawn b")) == [Text(first)]
    expect tab.is_visible(
      "Ticket {steps[0].ticket} of 4 came out. It belongs to {first}, which is 1st."
    )
    tab.click(css("summary"))
    expect tab.has_text(css("details"), "Dividing that by 4 leaves {steps[0].ticket - 1},")
    tab.click("Next step")
    expect tab.texts(css(".bowl b")) == [Text(second)]
    tab.click("Play")
    test_tabs.wait(2s)
    expect tab.is_visible("102 won last year, so it waited until the bowl was empty. It's 3rd.")
    expect tab.is_disabled("Next step") and tab.is_visible("Play")
  })
}

test "the first screen sorts draws into open and coming up" with scenarios, test_tabs {
  play(() => {
    populate(["101", "102"])
    _ = (drawn(:easter, ["101"]), drawn(:christmas, ["102"]), drawn(:labor_day, ["101"]))
    _ = (opened(:new_years_eve), opened(:saint_john), opened(:tiradentes))
    go_to("2027-05-01")
    tab = signed_in("101").open_tab("/")
    expect tab.texts(css(".open h3")) == ["St. John's Day 2027", "New Year's Eve 2027"]
    expect tab.texts(css(".decided h3")) == ["Labor Day 2027", "Christmas Day 2027"]
    expect tab.texts(css(".decided .facts p")) == [
      "Apartment 101 has the party room.",
      "That's you. Boa festa!",
      "Apartment 102 has the party room.",
      "Your apartment didn't enter.",
    ]
  })
}

test "the results list every draw that's over, latest first" with scenarios, test_tabs {
  play(() => {
    expect signed_in("manager").open_tab("/results").is_visible("No draw has been made yet")
    _ = opened(:tiradentes)
    play_two_years()
    _ = opened(:easter)
    expect rows(signed_in("101").open_tab("/results"), "table", 5) == [
      "Christmas Day | Dec 25, 2028 | 103 | 2 | –",
      "Labor Day | May 1, 2028 | 103 | 2 | 2nd",
      "Easter | Apr 16, 2028 | 102 | 2 | 2nd",
      "Christmas Day | Dec 25, 2027 | 102 | 1 | –",
      "Labor Day | May 1, 2027 | 101 | 1 | 1st",
      "Tiradentes Day | Apr 21, 2027 | Never drawn | 0 | –",
      "Easter | Mar 28, 2027 | 101 | 1 | 1st",
    ]
  })
}

test "the first screen guides a new manager, and shows a resident's chances"
    with scenarios, test_tabs {
  play(() => {
    office = signed_in("manager").open_tab("/")
    expect office.is_visible("Set up your condominium") and office.count(css(".steps .badge")) == 0
    _ = (joined("new"), resident("ana", "101"))
    office.reload()
    expect office.count(css(".steps .badge")) == 2
    expect office.is_visible("1 person is waiting for an apartment.")

    play_two_years()
    expect signed_in("ana").open_tab("/").texts(css(".own-chances b")) == ["3 chances"]
    expect not signed_in("manager").open_tab("/").is_visible("Set up your condominium")
  })
}
