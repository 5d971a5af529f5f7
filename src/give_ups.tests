import tasks
import test_tabs { css }
import server/scenarios
import ./account { signed_in }
import ./draws
import ./homes { move, resident }
import ./main { play }
import ./results { drawing_of, drawn, enter_all, populate }
import ./schedule { go_to, opened }

pub fn give_up_as(apartment: Str, date: Date) {
  signed_in(apartment).send(Server.give_ups.give_up(date, Text(apartment)))
}

fn holder(date: Date) -> Text? {
  signed_in("manager").send(Server.draws.one(date)).summary.holder
}

test "a date passes down the order, until nobody is left" with scenarios, test_tabs {
  play(() => {
    populate(["101", "102", "103"])
    (date, order) = drawn(:easter, ["101", "102", "103"])
    before = drawing_of(signed_in("manager"), date)
    tabs = order.map(apartment => signed_in(apartment).open_tab("/draws/{date}"))
    expect tabs.map(tab => tab.is_visible("Give up the date")) == [true, false, false]
    expect tabs[0].is_visible("You can until the end of Mar 27.")
    expect tabs[1].is_visible(
      "You came 2nd of 3, which earns you another chance. You're next in line."
    )

    tabs[0].click("Give up the date")
    expect tabs[0].is_visible("It passes to {order[1]}, and you can't get it back.")
    tabs[0].click("Give it up")
    expect tabs[0].is_visible("You gave up the date.")
    expect test_tabs.becomes_true(
      5s,
      () => tabs[2].is_visible("Apartment {order[1]} has the party room"),
    )
    expect tabs[2].texts(css(".order .badge")) == ["Gave it up", "Has the date"]

    tabs[1].click("Give up the date")
    expect tabs[1].is_visible("It passes to {order[2]}, and you can't get it back.")
    tabs[1].click("Give it up")
    tabs[2].reload()
    tabs[2].click("Give up the date")
    expect tabs[2].is_visible("Nobody else is in line, and you can't get it back.")
    tabs[2].click("Give it up")
    expect test_tabs.becomes_true(5s, () => tabs[0].is_visible("Every entrant gave up the date"))
    expect drawing_of(signed_in("manager"), date) == before
  })
}

test "only the apartment that has a date can give it up, and only once" with scenarios {
  play(() => {
    populate(["101", "102", "103"])
    (date, order) = drawn(:easter, ["101", "102", "103"])
    expect give_up_as(order[1], date) fails e and e.message.contains("doesn't have this date")
    expect signed_in(each("manager", order[1]))
        .send(Server.give_ups.give_up(date, order[0])) fails e
      and e.kind is :forbidden
    give_up_as(order[0], date)
    expect give_up_as(order[0], date) fails e and e.message.contains("doesn't have this date")
    expect give_up_as("101", opened(:christmas)) fails e and e.message.contains("hasn't been drawn")
    expect holder(date) == order[1]
  })
}

test "two residents who give up at once pass the date only one place" with scenarios {
  play(() => {
    populate(["101", "102", "103"])
    for apartment in ["101", "102", "103"] { _ = resident("spouse-{apartment}", apartment) }
    (date, order) = drawn(:easter, ["101", "102", "103"])
    couple = [signed_in(order[0]), signed_in("spouse-{order[0]}")]
    simulate(only: [], () => {
      _ = tasks.map_index(2, i => couple[i].post_call(Server.give_ups.give_up(date, order[0])))
    })

    expect holder(date) == order[1]
  })
}

test "a manager can't move in with the winner and give its date away" with scenarios {
  play(() => {
    populate(["101"])
    (date, _) = drawn(:easter, ["101"])
    go_to("2027-03-02")
    move("manager", "101")
    expect signed_in("manager").send(Server.give_ups.give_up(date, "101")) fails e
      and e.message.contains("wait a week")
  })
}

test "on the holiday, only an apartment that just got the date can give it up" with scenarios {
  play(() => {
    populate(["101", "102", "103"])
    (date, order) = drawn(:easter, ["101", "102", "103"])
    (passed_on, may_give_up) = each(("2027-03-26", false), ("2027-03-27", true))
    go_to(passed_on)
    give_up_as(order[0], date)
    go_to("2027-03-28")
    summary = signed_in(order[1]).send(Server.draws.one(date)).summary
    expect (summary.own?.give_up_by is not none) == may_give_up
    expect (give_up_as(order[1], date) fails _) != may_give_up

    go_to("2027-03-29")
    expect give_up_as(holder(date) else "", date) fails e
      and e.message == "It's too late to give up this date."
  })
}

test "next year, it's the apartment that kept the date that comes last" with scenarios {
  play(() => {
    populate(["101", "102", "103"])
    (date, order) = drawn(:easter, ["101", "102", "103"])
    give_up_as(order[0], date)
    go_to("2028-01-10")
    (next_date, next_order) = drawn(:easter, ["101", "102", "103"])
    expect next_order.last() == order[1]

    entrants = drawing_of(signed_in("manager"), next_date).entrants
    chances =
      order.filter_map(label => entrants.first_where(it => it.apartment == label)?.chances())
    expect chances == [1, 1, 2]
  })
}
