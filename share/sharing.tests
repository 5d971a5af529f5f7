import random
import ./holidays { on }

const christmas_eve = on("2027-12-24")
const christmas = on("2027-12-25")
const new_years_eve = on("2027-12-31")

fn holders(orders: Orders, wishes: Wishes) -> Map<Date, Text> {
  Map.of_pairs(share(orders, wishes).map((date, position) => (date, copy orders[date][position])))
}

test "each apartment gets the best wish that no earlier one asks for" {
  orders: Orders = Map.of_pairs([
    (christmas_eve, ["101", "103", "104"]),
    (christmas, ["101", "104", "102"]),
    (new_years_eve, ["101", "102", "103"]),
  ])
  wishes: Wishes = Map.of_pairs([
    ("101", [christmas, new_years_eve, christmas_eve]),
    ("102", [christmas, new_years_eve]),
    ("103", [new_years_eve, christmas_eve]),
    ("104", [christmas, christmas_eve]),
  ])

  expect holders(orders, wishes)
    == Map.of_pairs([(christmas, "101"), (new_years_eve, "102"), (christmas_eve, "103")])
}

test "two apartments that are each first for the other's wish both get their own" {
  orders: Orders = Map.of_pairs([(christmas, ["102", "101"]), (new_years_eve, ["101", "102"])])
  wishes: Wishes =
    Map.of_pairs([("101", [christmas, new_years_eve]), ("102", [new_years_eve, christmas])])
  expect holders(orders, wishes) == Map.of_pairs([(christmas, "101"), (new_years_eve, "102")])
}

test "nobody has a date that nobody asked for" {
  orders: Orders = Map.of_pairs([(christmas, ["101"]), (new_years_eve, ["101"])])
  wishes: Wishes = Map.of_pairs([("101", [new_years_eve, christmas])])
  expect holders(orders, wishes) == Map.of_pairs([(new_years_eve, "101")])
  expect share(Orders(), Wishes()).is_empty()
}

// This follows the ticket's words, with a queue of apartments that have no date.
pub fn share_by_hand(orders: Orders, wishes: Wishes) -> Map<Date, Text> {
  var has = Map<Date, Text>(), left = copy wishes, waiting = wishes.keys()
  while waiting.pop() is some(asker) {
    if left[asker].is_empty() { continue }
    date = left[asker].remove(0)
    rival = copy has.get(date)
    keeper = orders[date].first_where(it => it == asker or rival == it) else panic("it entered")
    has[date] = keeper
    if rival is some(other) {
      waiting.push(if keeper == asker { other } else { asker })
    }
  }

  has
}

test "any season is shared out as it would be by hand" (seed: u32) {
  var rng = random.new(seed), orders = Orders(), wishes = Wishes()
  five_dates = [christmas_eve, christmas, new_years_eve, on("2028-01-01"), on("2028-02-29")]
  dates = five_dates[..2 + rng.below(4)]
  for number in 0..rng.below(9) {
    var wanted = dates.filter(_ => rng.below(4) > 0)
    rng.shuffle(edit wanted)
    for date in wanted { orders.get_or_insert(date, []).push("{number}") }
    wishes["{number}"] = wanted
  }

  for _, edit order in orders { rng.shuffle(edit order) }
  expect holders(orders, wishes) == share_by_hand(orders, wishes)
}
