// Shares a season's dates out. The page has this file too, so it can check the server's sharing.
import time { Date }

// Each date's apartments, as they were drawn.
pub type Orders = Map<Date, List<Text>>

// Each apartment's dates, with the one that it wants most first.
pub type Wishes = Map<Text, List<Date>>

// The position in each date's order, from 0, of the apartment that got it. A date that nobody asked
// for is left out.
pub type Sharing = Map<Date, Size>

// Apartments ask for their wishes in turn, and each date keeps the asker that's earliest in its
// order, until nobody has anything left to ask. Who asks first makes no difference.
pub fn share(orders: Orders, wishes: Wishes) -> Sharing {
  // A date only goes to an apartment that's in its order and wished for it, and none gets two.
  claim every date, _ in result {
    holder(orders, result, date) is some(apartment) and wishes.get(apartment)?.has(date) == true
  }

  claim every date, _ in result {
    every other, _ in result {
      date == other or holder(orders, result, date) != holder(orders, result, other)
    }
  }

  claim every apartment, dates in wishes { is_fair_to(orders, result, apartment, dates) }

  var kept = Sharing()
  loop {
    invariant every date, position in kept { is_asked_for(orders, wishes, kept, date, position) }

    (date, position) = next_asker(orders, wishes, kept) else return kept
    kept[date] = position
  }
}

pub spec fn holder(orders: Orders, sharing: Sharing, date: Date) -> Text? {
  orders.get(date)?.get(try sharing.get(date))
}

// Each date that it ranked above what it got went to an apartment that's earlier in the order.
pub spec fn is_fair_to(orders: Orders, sharing: Sharing, apartment: Str, dates: [Date]) -> Bool {
  every rank in 0..dates.size {
    is_turned_down(orders, sharing, apartment, dates[rank])
      or any better in 0..=rank { holder(orders, sharing, dates[better]) == apartment }
  }
}

// Wherever it is in the date's order, the date has kept an earlier apartment.
pub spec fn is_turned_down(orders: Orders, kept: Sharing, apartment: Str, date: Date) -> Bool {
  order = orders.get(date) else return true
  every position in 0..order.size {
    if order[position] == apartment { kept.get(date) is some(earlier) and earlier < position }
  }
}

// The apartment at this position wished for the date, and all its better wishes turned it down.
spec fn is_asked_for(
  orders: Orders,
  wishes: Wishes,
  kept: Sharing,
  date: Date,
  position: Int,
) -> Bool {
  apartment = orders.get(date)?.get(position) else return false
  dates = wishes.get(apartment) else return false
  rank = dates.find(date) else return false
  every better in 0..rank { is_turned_down(orders, kept, apartment, dates[better]) }
}

// Finds an apartment that asks for a date which it doesn't have yet, and gives its position.
fn next_asker(orders: Orders, wishes: Wishes, kept: Sharing) -> (Date, Size)? {
  claim if result is some((date, position)) {
    is_asked_for(orders, wishes, kept, date, position)
      and (kept.get(date) is none or (kept.get(date) is some(later) and position < later))
  }

  claim if result is none {
    every apartment, dates in wishes { is_fair_to(orders, kept, apartment, dates) }
  }

  for apartment, dates in wishes {
    rank =
      dates.find_where(it => position_in(orders, kept, apartment, it) is not none) else continue
    date = dates[rank]
    position = position_in(orders, kept, apartment, date) else panic("it was just found")
    if kept.get(date) != position { return (date, position) }
  }

  none
}

// The apartment's position in the date's order, unless the date has kept an earlier one.
fn position_in(orders: Orders, kept: Sharing, apartment: Str, date: Date) -> Size? {
  claim (result is none) == is_turned_down(orders, kept, apartment, date)
  claim if result is some(position) {
    orders.get(date)?.get(position) == apartment and position <= (kept.get(date) else position)
  }

  order = try orders.get(date)
  end = if kept.get(date) is some(position) { min(position + 1, order.size) } else { order.size }
  order[..end].find_where(it => it == apartment)
}
