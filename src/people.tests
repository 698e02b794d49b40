import test_tabs { css, open_tab }
import server/scenarios { anonymous, becomes_true, checkpoint }
import ./account
import ./lunches
import ./main { play }
import ./people
import ./reset
import ./helpers/accounts { id_of, invited, join_by_form, joined, mailed_code, signed_in }

test "an admin invites someone as a coordinator, demotes them, and disables them"
    with scenarios, test_tabs {
  play(() => {
    (admins, since) = (signed_in("admin").open_tab("/"), checkpoint())
    admins.click("People")
    admins.click("Invite someone")
    admins.type("Their name", "ann")
    admins.type("Their email", "ann@example.com")
    admins.type("Their role", "coordinator")
    admins.click("Invite")
    anonymous().send(Server.reset.set_password(mailed_code("ann", since), "a-password"))

    ann = signed_in("ann")
    expect ann.send(Server.people.list()).size == 2
    admins.click("Manage ann@example.com")
    admins.click("Make coworker")
    expect ann.send(Server.people.list()) fails e and e.kind is :forbidden
    admins.click("Manage ann@example.com")
    admins.click("Disable")
    expect ann.send(Server.people.list()) fails e and e.kind is :signed_out
  })
}

test "a coordinator can't give a role, or change their equals or an admin" with scenarios {
  play(() => {
    (ann, _) = (invited("ann", :coordinator), invited("bo", :coordinator))
    inviting = Server.people.invite("cy", "cy@example.com", :coordinator)
    expect ann.send(inviting) fails e and e.kind is :forbidden
    for person in ann.send(Server.people.list()) {
      expect ann.send(Server.people.set_disabled(person.id, true)) fails e and e.kind is :forbidden
    }
  })
}

test "an admin can disable another, even the first, but not themselves" with scenarios {
  play(() => {
    (ann, first) = (invited("ann", :admin), signed_in("admin"))
    ann.send(Server.people.set_disabled(first.id, true))
    expect first.send(Server.people.list()) fails e and e.kind is :signed_out
    expect ann.send(Server.people.set_disabled(ann.id, true)) fails e and e.kind is :forbidden
  })
}

test "an invitation can be withdrawn until it's accepted, and its link then stops working"
    with scenarios {
  play(() => {
    (dana, ann, since) = (invited("dana", :coordinator), invited("ann"), checkpoint())
    dana.send(Server.people.invite("cy", "cy@example.com", :coworker))
    accepting = Server.reset.set_password(mailed_code("cy", since), "a-password")
    dana.send(Server.people.withdraw(id_of("cy")))
    expect anonymous().send(accepting) fails e and e.kind is :invalid
    expect dana.send(Server.people.withdraw(ann.id)) fails e and e.code == "in_use"
    expect dana.send(Server.people.list()).map(it => it.name) == ["Admin", "dana", "ann"]
  })
}

test "a newcomer sees nothing until a coordinator lets them in" with scenarios {
  play(() => {
    (newcomer, ann, dana) = (joined("cy"), invited("ann"), invited("dana", :coordinator))
    letting_in = Server.people.let_in(newcomer.id)
    expect newcomer.send(letting_in) fails e and e.kind is :forbidden
    expect ann.send(letting_in) fails e and e.kind is :forbidden
    expect newcomer.send(Server.lunches.current()) fails e and e.kind is :forbidden

    dana.send(letting_in)
    expect newcomer.send(Server.lunches.current()).is_empty()
  })
}

test "letting in someone who has a role already doesn't demote them" with scenarios {
  play(() => {
    dana = invited("dana", :coordinator)
    signed_in("admin").send(Server.people.let_in(dana.id))
    expect dana.send(Server.account.me()).is_coordinator
  })
}

test "a newcomer's page opens by itself when they're let in" with scenarios, test_tabs {
  play(() => {
    newcomer = open_tab("/")
    join_by_form(newcomer, "cy")
    expect newcomer.is_visible("You're nearly in")

    admins = signed_in("admin").open_tab("/people")
    expect admins.texts(css("nav .badge")) == ["1"]
    admins.click("Let in cy@example.com")
    expect admins.count(css("nav .badge")) == 0
    expect becomes_true(5s, () => newcomer.is_visible("No menu yet"))
  })
}
