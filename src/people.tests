import test_tabs { css }
import server/scenarios { anonymous, checkpoint }
import ./main { play, play_without_mail }
import ./people
import ./reset
import ./helpers/accounts { id_of, invited, mailed_code, signed_in }

test "a manager invites a supervisor, demotes them, and disables them" with scenarios, test_tabs {
  play(() => {
    (office, since) = (signed_in("manager").open_tab("/account"), checkpoint())
    office.click("People")
    office.type("Their name", "ann")
    office.type("Their email", "ann@example.com")
    office.type("Their role", "supervisor")
    office.click("Invite")
    anonymous().send(Server.reset.set_password(mailed_code("ann", since), "a-password"))

    ann = signed_in("ann")
    expect ann.send(Server.people.list()).size == 2
    office.click("Make ann@example.com cashier")
    expect ann.send(Server.people.list()) fails e and e.kind is :forbidden
    office.click("Disable ann@example.com")
    expect ann.send(Server.people.list()) fails e and e.kind is :signed_out
  })
}

test "a supervisor can't give a role, or change another supervisor or a manager" with scenarios {
  play(() => {
    ((ann, _), _) = (invited("ann", :supervisor), invited("bo", :supervisor))
    inviting = Server.people.invite("cy", "cy@example.com", :supervisor)
    expect ann.send(inviting) fails e and e.kind is :forbidden
    for person in ann.send(Server.people.list()) {
      expect ann.send(Server.people.set_disabled(person.id, true)) fails e and e.kind is :forbidden
    }
  })
}

test "a manager can disable another, even the first, but not themselves" with scenarios {
  play(() => {
    ((ann, ann_id), first) = (invited("ann", :manager), signed_in("manager"))
    ann.send(Server.people.set_disabled(id_of(ann, "manager"), true))
    expect first.send(Server.people.list()) fails e and e.kind is :signed_out
    expect ann.send(Server.people.set_disabled(ann_id, true)) fails e and e.kind is :forbidden
  })
}

test "a new server leads its manager to invite a cashier, which is refused until it can send mail"
    with scenarios, test_tabs {
  set_time_limit(120s)
  play_without_mail(() => {
    tab = signed_in("manager").open_tab("/")
    tab.click("Start a closing")
    expect tab.has_text(css("dialog"), "There are no cashiers yet.")
    tab.click("Invite one")
    expect tab.texts(css("h1")) == ["People"]

    tab.type("Their name", "Ann")
    tab.type("Their email", "ann@example.com")
    tab.click("Invite")
    expect tab.is_visible("This site can't send email yet.")
    tab.reload()
    expect tab.texts(css(".list small")) == ["manager"]
  })
}
