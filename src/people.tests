import tasks
import test_tabs { open_tab }
import server/scenarios { TestClient, anonymous, checkpoint }
import ./account
import ./main { play }
import ./office {
  debated, id_of, invited, mailed_code, room_of, settle, signed_in, staffed, still_invited,
}
import ./people
import ./reset
import ./standings

test "an admin invites someone as a lead, demotes them, and disables them"
    with scenarios, test_tabs {
  play(() => {
    (office, since) = (signed_in("admin").open_tab("/"), checkpoint())
    office.click("People")
    office.type("Their name", "ann")
    office.type("Their email", "ann@example.com")
    office.type("Their role", "lead")
    office.click("Invite")
    anonymous().send(Server.reset.set_password(mailed_code("ann", since), "a-password"))

    ann = signed_in("ann")
    expect ann.send(Server.people.list()).size == 2
    office.click("Change ann@example.com")
    office.click(test_tabs.role(:menuitemradio, "Forecaster"))
    expect ann.send(Server.people.list()) fails e and e.kind is :forbidden
    office.click("Change ann@example.com")
    office.click("Disable")
    expect ann.send(Server.people.list()) fails e and e.kind is :signed_out
  })
}

test "a lead can't give a role, or change their equals or an admin" with scenarios {
  play(() => {
    ((ann, _), _) = (invited("ann", :lead), invited("bo", :lead))
    inviting = Server.people.invite("cy", "cy@example.com", :lead)
    expect ann.send(inviting) fails e and e.kind is :forbidden
    for person in ann.send(Server.people.list()) {
      expect ann.send(Server.people.set_disabled(person.id, true)) fails e and e.kind is :forbidden
    }
  })
}

test "an admin can disable another, even the first, but not themselves" with scenarios {
  play(() => {
    ((ann, ann_id), first) = (invited("ann", :admin), signed_in("admin"))
    ann.send(Server.people.set_disabled(id_of(ann, "admin"), true))
    expect first.send(Server.people.list()) fails e and e.kind is :signed_out
    expect ann.send(Server.people.set_disabled(ann_id, true)) fails e and e.kind is :forbidden
  })
}

test "someone who is disabled keeps their posts, numbers and points, and can be enabled again"
    with scenarios {
  play(() => {
    office = staffed()
    (id, bo_id) = (debated(office), id_of(office.lee, "Bo"))
    settle(office.lee, id, :yes)
    (room, standings) = (room_of(office.ann, id), office.ann.send(Server.standings.get(:year)))
    office.lee.send(Server.people.set_disabled(bo_id, true))
    expect office.bo.send(Server.account.me()) fails e and e.kind is :signed_out
    expect office.bo.send(Server.account.sign_in("Bo@example.com", "a-password")) fails _
    expect room_of(office.ann, id) == room
    expect office.ann.send(Server.standings.get(:year)) == standings

    office.lee.send(Server.people.set_disabled(bo_id, false))
    expect signed_in("Bo").send(Server.account.me()).name == "Bo"
  })
}

// ## Withdrawing an invitation

fn names_listed(staff: TestClient) -> List<Text> {
  staff.send(Server.people.list()).map(it => it.name).sorted()
}

test "a lead withdraws an invitation, which ends its link and leaves everyone else as they were"
    with scenarios, test_tabs {
  play(() => {
    ((lee, _), (_, code), _) = (invited("Lee", :lead), still_invited("Ann"), still_invited("Bo"))
    tab = lee.open_tab("/people")
    tab.click("Change Ann@example.com")
    tab.click("Withdraw the invitation")
    expect not tab.is_visible("Change Ann@example.com") and tab.is_visible("Change Bo@example.com")
    expect names_listed(lee) == ["Admin", "Bo", "Lee"]
    expect lee.send(Server.account.me()).name == "Lee"
    expect anonymous().send(Server.reset.set_password(code, "a-password")) fails e
      and e.kind is :invalid

    // Her address is free again.
    expect invited("Ann").0.send(Server.account.me()).name == "Ann"
  })
}

test "withdrawing can't remove someone who has accepted, yourself, or an invitation of your rank"
    with scenarios {
  play(() => {
    ((lee, lee_id), (ann, ann_id)) = (invited("Lee", :lead), invited("Ann"))
    ((bo_id, _), (di_id, _)) = (still_invited("Bo"), still_invited("Di", :lead))
    expect lee.post_call(Server.people.withdraw(ann_id)).status() == 409
    expect lee.post_call(Server.people.withdraw(lee_id)).status() == 403
    expect lee.post_call(Server.people.withdraw(di_id)).status() == 403
    expect lee.post_call(Server.people.withdraw("nobody")).status() == 404
    expect ann.post_call(Server.people.withdraw(bo_id)).status() == 403
    expect names_listed(lee) == ["Admin", "Ann", "Bo", "Di", "Lee"]
  })
}

test "an invitation that's accepted as it's withdrawn ends up as just one of the two"
    with scenarios {
  play(() => {
    ((lee, _), (id, code)) = (invited("Lee", :lead), still_invited("Ann"))
    simulate(only: [], () => {
      statuses = tasks.map_index(2, i => match i {
        0 => anonymous().post_call(Server.reset.set_password(code, "a-password")).status()
        else => lee.post_call(Server.people.withdraw(id)).status()
      })

      expect statuses.count(status => status == 200) == 1
      expect names_listed(lee).has("Ann") == (statuses[0] == 200)
    })
  })
}

test "inviting someone again mends their name, until they've accepted" with scenarios {
  play(() => {
    ((lee, _), _, _) = (invited("Lee", :lead), still_invited("Ann"), invited("Bo"))
    lee.send(Server.people.invite("Anne", "Ann@example.com", :forecaster))
    expect lee.post_call(Server.people.invite("Bob", "Bo@example.com", :forecaster)).status() == 409
    expect names_listed(lee) == ["Admin", "Anne", "Bo", "Lee"]
  })
}
