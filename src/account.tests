import test_tabs { open_tab }
import server/scenarios { anonymous, checkpoint }
import ./main { play }
import ./people
import ./scenes { joined, mailed_code, post_join, sign_in_by_form, signed_in }

test "signing in takes the right password, which its owner can change" with scenarios, test_tabs {
  play(() => {
    (_, tab) = (joined("ann"), open_tab("/"))
    sign_in_by_form(tab, "ann", "a-wrong-one")
    expect tab.is_visible("Those details don't match an account.")
    sign_in_by_form(tab, "ann", "a-password")
    tab.visit("/account")
    tab.type("Current password", "a-password")
    tab.type("New password", "another-password")
    tab.click("Change password")
    expect tab.is_visible("Your password has been changed.")
  })
}

test "nobody joins without the code that was mailed to their address" with scenarios {
  play(() => {
    since = checkpoint()
    _ = post_join("ann", none)
    code = if anyone_may_join { mailed_code("ann", since) } else { "" }
    refusal = if anyone_may_join { "That code is wrong" } else { "You need an invitation" }
    expect post_join("bo", code).contains(refusal)
    expect anonymous().send(Server.account.sign_in("bo@example.com", "a-password")) fails _
  })
}

test "a name can't turn the logbook's lines backward, or leave them with no author" with scenarios {
  play(() => {
    name = each<UserName>("Manager\u{202e}", "\u{3164}")
    expect signed_in("manager").send(Server.account.rename(Edit.of("Manager", name))) fails e
      and e.kind is :invalid
  })
}

test "joining, inviting and renaming each say why a name is refused" with scenarios, test_tabs {
  play(() => {
    (manager, advice) =
      (signed_in("manager"), "Type the name in letters, with no hidden characters.")
    name: UserName = "Ann\u{202e}"
    expect anonymous()
        .send(Server.account.join(name, "ann@example.com", "a-password", none)) fails e
      and e.message == advice
    expect manager.send(Server.people.invite(name, "ann@example.com", none)) fails e
      and e.message == advice
    expect manager.send(Server.people.list()).size == 1

    tab = manager.open_tab("/account")
    tab.type("Your name, as neighbors see it", name)
    tab.click("Save name")
    expect tab.is_visible(advice)
  })
}

test "a hidden direction mark is refused anywhere in a name, in joining, inviting and renaming"
    with scenarios {
  play(() => {
    mark = each("\u{200e}", "\u{200f}", "\u{61c}")
    name = UserName(each<Text>("{mark}Ana", "Ana {mark}101 102", "Ana{mark}"))
    (manager, advice) =
      (signed_in("manager"), "Type the name in letters, with no hidden characters.")
    expect anonymous()
        .send(Server.account.join(name, "ana@example.com", "a-password", none)) fails e
      and e.message == advice
    expect manager.send(Server.people.invite(name, "ana@example.com", none)) fails e
      and e.message == advice
    expect manager.send(Server.account.rename(Edit.of("Manager", name))) fails e
      and e.message == advice
  })
}

test "a name can have an accent, be written from right to left, or have a Persian non-joiner"
    with scenarios {
  play(() => {
    (name, manager) = (each<UserName>("José", "שרה", "علی\u{200c}رضا"), signed_in("manager"))
    anonymous().send(Server.account.join(name, "ana@example.com", "a-password", none))
    manager.send(Server.people.invite(name, "bia@example.com", none))
    expect manager.send(Server.account.rename(Edit.of("Manager", name))) == name
  })
}
