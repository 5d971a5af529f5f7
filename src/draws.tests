import test_tabs { BrowserTab, css }
import server/scenarios
import ./account { signed_in }
import ./main { play }
import ./results { drawn, enter_all, populate }
import ./schedule { go_to, opened }

// Plays two years in which luck has no part, since each loser is that holiday's last winner. By
// January 2029, 101 has two losses, 102 has one and won Easter 2028, and 103 and 104 have none.
pub fn play_two_years() {
  populate(["101", "102", "103", "104"])
  _ = drawn(:easter, ["101"])
  _ = drawn(:labor_day, ["101"])
  _ = drawn(:christmas, ["102"])
  go_to("2028-01-10")
  _ = drawn(:easter, ["101", "102"])
  _ = drawn(:labor_day, ["101", "103"])
  _ = drawn(:christmas, ["102", "103"])
  go_to("2029-01-10")
}

// Each row of a table, with a bar between its cells.
pub fn rows(tab: BrowserTab, table: Str, width: Size) -> List<Text> {
  tab.texts(css("{table} tbody td")).chunks(width).map(cells => cells.join(" | "))
}

test "an open draw shows everyone's tickets, weights and odds" with scenarios, test_tabs {
  play(() => {
    play_two_years()
    date = opened(:easter)
    enter_all(date, ["103", "102", "101"])
    tab = signed_in("104").open_tab("/draws/{date}")
    expect tab.texts(css(".bowl li")) == ["101 #1–3", "103 #4"]
    expect rows(tab, ".weights", 4)
      == ["101 | 2 | 3 | 75%", "102 Won last year | 1 | 2 | Goes last", "103 | 0 | 1 | 25%"]
    expect tab.is_visible("You'd have 1 chance: odds of 20% for now.")

    tab.click("Enter 104 for Easter 2029")
    expect tab.is_visible("You have 1 chance: odds of 20% for now.")
    expect signed_in("101").open_tab("/").is_visible("You have 3 chances: odds of 60% for now.")
    expect signed_in("102").open_tab("/").texts(css(".own-odds"))
      == ["102 won last year, so it comes after every other entrant."]
  })
}
