import server/scenarios { checkpoint, kill, last_as_reply, set_peer, start, wait }
import ./main { play }
import ./people
import ./scenes {
  drawn, from_now, give_up_for, inbox, joined, move, opened, populate, resident, signed_in,
}

test "residents hear of a draw, entrants of its result, and the next in line of a pass"
    with scenarios {
  play(() => {
    populate(["101", "102", "103", "104"])
    _ = joined("stranger")
    since = from_now()
    (date, order) = drawn(:easter, ["101", "102", "103"])
    wait(1m)
    give_up_for(order[0], date)
    wait(1m)

    (opening, result) = ("Entries are open for Easter 2027", "Apartment {order[0]} won Easter 2027")
    expect inbox(since, order[0]).join("; ")
      == "{opening}; You won the party room for Easter 2027; Your apartment gave up Easter 2027"
    expect inbox(since, order[1]).join("; ")
      == "{opening}; {result}; The party room is yours for Easter 2027"
    expect inbox(since, order[2]).join("; ") == "{opening}; {result}"
    expect inbox(since, "104").join("; ") == opening
    expect inbox(since, "stranger").is_empty()

    first_mail = since.outgoing_calls("MAIL 104@example.com")[0]
    expect first_mail.contains("enter your apartment before 5 March 2027,")
    last_mail = last_as_reply(since.outgoing_calls("MAIL {order[2]}@example.com"))
    expect last_mail.contains("number 3 of 3")
    expect last_mail.contains("https://app.example/draws/2027-03-28")
  })
}

test "residents hear when someone is moved in with them, or they're moved out" with scenarios {
  play(() => {
    _ = resident("ana", "101")
    since = from_now()
    move("manager", "101")
    move("ana", "102")
    signed_in("manager").send(Server.people.invite("Bia", "bia@example.com", "101"))
    wait(1m)
    expect inbox(since, "ana") == [
      "A resident was assigned to 101",
      "You're no longer assigned to 101",
      "A resident was assigned to 102",
    ]
    expect inbox(since, "bia") == ["You're invited"]
  })
}

test "a letter outlasts an outage and a restart" with scenarios {
  play(() => {
    _ = (resident("ana", "101"), from_now())
    set_peer("smtp", :down)
    _ = opened(:easter)
    wait(1m)
    kill()
    set_peer("smtp", :ok)
    since = checkpoint()
    start([])
    wait(15m)
    expect inbox(since, "ana") == ["Entries are open for Easter 2027"]
  })
}
