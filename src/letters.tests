import net
import streams
import tasks
import server/scenarios { anonymous, checkpoint, kill, set_peer, start, stored_rows, wait }
import ../share/holidays { on }
import ./logbook
import ./main { play, play_with }
import ./people
import ./reset
import ./scenes {
  drawn, from_now, give_up_for, id_of, in_four_days, inbox, joined, mailed_code, move, open_for,
  opened, populate, replan, resident, signed_in,
}
import ./schedule

// Mail is down for 40 minutes, in which `act` happens, and has then been back for one.
fn outage_with(act: fn()) {
  set_peer("smtp", :down)
  act()
  wait(20m)
  if each(false, true) {
    kill()
    start([])
  }

  wait(20m)
  set_peer("smtp", :ok)
  wait(1m)
}

test "after an outage, the newest email gives the deadline that stands" with scenarios {
  play(() => {
    populate(["101", "102"])
    since = from_now()
    outage_with(() => { _ = open_for(:christmas, on("2027-12-01")) })
    replan(on("2027-12-25"), on("2027-04-01"))
    wait(15m)
    for name in ["101", "102"] {
      expect inbox(since, name) == [
        "Entries are open for Christmas Day 2027",
        "The draw for Christmas Day 2027 was brought forward",
      ]
    }
  })
}

test "after an outage, nobody is told that the room is theirs once they've given it up"
    with scenarios {
  play(() => {
    populate(["101", "102"])
    ((date, order), since) = (drawn(:easter, ["101", "102"]), from_now())
    outage_with(() => give_up_for(order[0], date))
    give_up_for(order[1], date)
    wait(15m)
    expect inbox(since, order[1])
      == ["The party room is yours for Easter 2027", "Your apartment gave up Easter 2027"]
  })
}

test "someone who is disabled in an outage gets their news until then, and no more" with scenarios {
  play(() => {
    _ = resident("ana", "101")
    (since, manager) = (from_now(), signed_in("manager"))
    outage_with(() => {
      _ = opened(:easter)
      manager.send(Server.people.set_disabled(id_of(manager, "ana"), true))
      _ = opened(:christmas)
    })

    wait(15m)
    expect inbox(since, "ana")
      == ["Entries are open for Easter 2027", "You're no longer assigned to 101"]
  })
}

test "an address that's put off holds up nobody else, and gets all of its mail in the end"
    with scenarios, Answers = RelayAnswers {} {
  set_time_limit(2m)
  play_with_picky_relay(() => {
    _ = (resident("ana", "101"), resident("bia", "102"))
    since = from_now()
    Answers.set(
      "ana",
      each<Text>(try_later, "452 4.2.2 Mailbox full", "421 4.7.0 Not now", silence),
    )
    var owed = List<Text>()
    for holiday in holidays.Holiday.all {
      owed.push("Entries are open for {holiday.title_on(opened(holiday))}")
      wait(1m)
      expect inbox(since, "bia") == owed
    }

    // Each of these expects its code within 20 seconds.
    before_codes = checkpoint()
    _ = joined("cida")
    anonymous().send(Server.reset.send_link("bia@example.com"))
    _ = mailed_code("bia", before_codes)

    wait(24h)
    a_day_later = checkpoint()
    move("bia", "103")
    wait(2m)
    expect inbox(a_day_later, "bia").size == 2 and inbox(since, "ana").is_empty()
    Answers.clear("ana")
    wait(15m)
    expect inbox(since, "ana") == owed
  })
}

test "mail is dropped after three days of trying, and then holds up nothing"
    with scenarios, Answers = RelayAnswers {} {
  set_time_limit(2m)
  play_with_picky_relay(() => {
    _ = resident("ana", "101")
    since = from_now()
    Answers.set("ana", each<Text>(try_later, silence))
    _ = (opened(:easter), opened(:labor_day))
    wait(3h)
    _ = opened(:christmas)
    wait(71h)
    Answers.clear("ana")
    wait(15m)
    _ = opened(:new_years_eve)
    wait(1m)
    expect inbox(since, "ana")
      == ["Entries are open for Christmas Day 2027", "Entries are open for New Year's Eve 2027"]
    expect since.was_logged("dropped a letter") and stored_rows("outbox").is_empty()
  })
}

test "a letter that the relay refuses is dropped at once"
    with scenarios, Answers = RelayAnswers {} {
  play_with_picky_relay(() => {
    _ = resident("ana", "101")
    since = from_now()
    Answers.set("ana", "550 5.1.1 No such user")
    _ = opened(:easter)
    wait(1m)
    Answers.clear("ana")
    _ = opened(:christmas)
    wait(1m)
    expect inbox(since, "ana") == ["Entries are open for Christmas Day 2027"]
  })
}

// For mail_upgrade.tests, which can't see the queue.
pub fn count_deliveries(tx: Tx, user_id: Text) -> Int { Deliveries {}.count_for(tx, user_id) }

// ## Whatever happens

type Person = ana | bia

type Event =
  | open_a_draw
  | move_out_and_in(Person)
  | put_off(Person)
  | accept(Person)
  | set_relay(is_up: Bool)
  | restart
  | wait_a_while

type Events = List<Event> where it.size <= 14

// A letter can arrive twice, if the server stops just as the relay takes it.
fn without_repeats(subjects: [Text]) -> List<Text> {
  var kept = List<Text>()
  for subject in subjects {
    if kept.last() != subject { kept.push(subject) }
  }

  kept
}

test "whatever goes wrong with mail, each person gets all of their news in order" (events: Events)
    with scenarios, Answers = RelayAnswers {} {
  set_time_limit(5m)
  play_with_picky_relay(() => {
    var homes = Map.of(Person.all, who => (who, Text("{Int(who)}-HOME")))
    var owed = Map.of(Person.all, who => (who, List<Text>()))
    for who, label in homes { _ = resident(who.name, label) }
    since = from_now()
    set_peer("smtp", :down, optional: true)
    for turn, event in events {
      match event {
        :open_a_draw => {
          holiday = holidays.Holiday.all[turn]
          subject = "Entries are open for {holiday.title_on(opened(holiday))}"
          for _, edit subjects in owed { subjects.push(subject) }
        }
        :move_out_and_in(who) => {
          move(who.name, "{turn}")
          owed[who].push("You're no longer assigned to {homes[who]}")
          owed[who].push("A resident was assigned to {turn}")
          homes[who] = "{turn}"
        }
        :put_off(who) => Answers.set(who.name, try_later)
        :accept(who) => Answers.clear(who.name)
        :set_relay(is_up) => set_peer("smtp", if is_up { :ok } else { :down }, optional: true)
        :restart => {
          kill()
          start([])
        }
        :wait_a_while => wait(7m)
      }

      wait(5s)
    }

    // Whoever can get mail has it all, while the others' is still stuck.
    set_peer("smtp", :ok, optional: true)
    for who in Person.all {
      Answers.clear(who.name)
      wait(15m)
      expect without_repeats(inbox(since, who.name)) == owed[who]
    }
  })
}

test "whatever fails while letters are written and sent, none is lost or overtaken" with scenarios {
  set_time_limit(5m)
  play(() => {
    _ = resident("ana", "101")
    (since, manager) = (from_now(), signed_in("manager"))
    wanted = [holidays.Holiday.easter, :labor_day, :christmas]
    openings = wanted.map(it => manager.new_call(Server.schedule.open(it, in_four_days())))
    simulate(() => {
      _ = tasks.map_index(3, i => openings[i].send())
      wait(2s)
    })

    wait(15m)
    lines = signed_in("manager").send(Server.logbook.list(none, none)).lines.reversed()
    titles = lines.filter_map(line => Text(try line.deed.strip_prefix("opened the draw for ")))
    expect without_repeats(inbox(since, "ana")) == titles.map(it => "Entries are open for {it}")
  })
}

// ## A relay that treats some addresses differently

const try_later = "450 4.2.1 Try again later"
const silence = ""

// What the relay answers for an address, in place of accepting it.
type RelayAnswers { by_name: Map<Text, Text> = Map() }

fn RelayAnswers.set(edit self, name: Text, answer: Text) { @by_name[name] = answer }

fn RelayAnswers.clear(edit self, name: Text) { @by_name.swap_remove(name) }

fn RelayAnswers.to(self, command: Text) -> Text? {
  name = try command.strip_prefix("RCPT TO:<")?.cut('@').0
  copy @by_name.get(name)
}

shared port Answers = RelayAnswers { set, clear, to }

// The scene's own relay treats all addresses alike, so this one stands in front of it.
fn play_with_picky_relay(scene: fn()) {
  relay_port = scenarios.mail_relay_address("smtp").cut(':').1?.to_int() else panic("it has one")
  play_with("127.0.0.1:2525", () => serve(net.Port(relay_port)), scene)
}

fn serve(relay_port: net.Port) {
  listener = net.listen("127.0.0.1", 2525) catch _ { panic("that port is free") }
  tasks.workers(
    () => listener.next_client(),
    client => {
      pass_on(client, relay_port) catch _ {}
    },
  )
}

fn pass_on(client: net.Conn, relay_port: net.Port) {
  relay = net.connect("127.0.0.1", relay_port)
  var commands = streams.LineReader.new(10_000), replies = streams.LineReader.new(10_000)
  while relay.next_line(edit replies) {
    client.add(replies.line_with_ending())
    if replies.line().get(3) == '-' { continue }
    is_in_message = replies.line().starts_with("354")
    while client.next_line(edit commands) {
      if Answers.to(commands.line().utf8_lossy()) is some(answer) {
        if answer != silence { client.add("{answer}\r\n") }
        continue
      }

      relay.add(commands.line_with_ending())
      if not is_in_message or commands.line() == "." { break }
    }
  }
}
