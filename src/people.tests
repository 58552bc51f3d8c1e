import tasks
import test_tabs { open_tab, wait }
import server/scenarios { TestClient, anonymous, checkpoint }
import ./account { mailed_code, sign_in_by_form, signed_in }
import ./factory { open_factory }
import ./main { play }
import ./page_steps { enter_check, enter_invitation }
import ./people
import ./reset
import ./roles { Role }

// Returns someone whom the admin has invited, and their account's id.
pub fn invited(name: Str, role: Role = :operator) -> (TestClient, Text) {
  (admin, since) = (signed_in("admin"), checkpoint())
  admin.send(Server.people.invite(name, "{name.lower_ascii()}@example.com", role))
  anonymous().send(Server.reset.set_password(mailed_code(name, since), "a-password"))
  (signed_in(name.lower_ascii()), id_of(admin, name))
}

fn id_of(staff: TestClient, name: Str) -> Text {
  everyone = staff.send(Server.people.list())
  copy (everyone.first_where(it => it.name == name) else panic("not listed")).id
}

test "an admin invites someone as staff, demotes them, and disables them"
    with scenarios, test_tabs {
  play(() => {
    (office, since) = (signed_in("admin").open_tab("/account"), checkpoint())
    office.click("People")
    enter_invitation(office, "ann", "ann@example.com")
    office.type("Their role", "quality")
    office.click("Invite")
    anonymous().send(Server.reset.set_password(mailed_code("ann", since), "a-password"))

    ann = signed_in("ann")
    expect ann.send(Server.people.list()).size == 2
    office.click("Make ann@example.com operator")
    expect ann.send(Server.people.list()) fails e and e.kind is :forbidden
    office.click("Disable ann@example.com")
    expect ann.send(Server.people.list()) fails e and e.kind is :signed_out
  })
}

test "staff can't give a role, or change their equals or an admin" with scenarios {
  play(() => {
    ((ann, _), _) = (invited("ann", :quality), invited("bo", :quality))
    inviting = Server.people.invite("cy", "cy@example.com", :quality)
    expect ann.send(inviting) fails e and e.kind is :forbidden
    for person in ann.send(Server.people.list()) {
      expect ann.send(Server.people.set_disabled(person.id, true)) fails e and e.kind is :forbidden
    }
  })
}

test "an admin can disable another, even the first, but not themselves" with scenarios {
  play(() => {
    ((ann, ann_id), first) = (invited("ann", :admin), signed_in("admin"))
    ann.send(Server.people.set_disabled(id_of(ann, "Admin"), true))
    expect first.send(Server.people.list()) fails e and e.kind is :signed_out
    expect ann.send(Server.people.set_disabled(ann_id, true)) fails e and e.kind is :forbidden
  })
}

test "deleting an invitation ends its link, and frees its name" with scenarios, test_tabs {
  play(() => {
    (admin, since) = (signed_in("admin"), checkpoint())
    office = admin.open_tab("/people")
    enter_invitation(office, "Ann", "ann@example.com")
    office.click("Invite")
    code = mailed_code("ann", since)
    office.click("Delete ann@example.com")
    expect anonymous().send(Server.reset.set_password(code, "a-password")) fails e
      and e.message == "This link has been used or has expired."

    enter_invitation(office, "Ann", "other@example.com")
    office.click("Invite")
    expect admin.send(Server.people.list()).map(it => (it.name, it.email))
      == [("Admin", "admin@example.com"), ("Ann", "other@example.com")]
  })
}

test "someone who is disabled can't sign in, and keeps their password for when they're enabled"
    with scenarios, test_tabs {
  play(() => {
    _ = open_factory()
    (office, tab) = (signed_in("admin").open_tab("/people"), open_tab("/"))
    office.click("Disable olga@example.com")
    sign_in_by_form(tab, "olga", "a-password")
    expect tab.is_visible("That account has been disabled.")

    office.click("Enable olga@example.com")
    sign_in_by_form(tab, "olga", "a-password")
    enter_check(tab, "12")
    tab.click("Save check")
    expect tab.is_visible("Check 1 passed.")
  })
}

// ## A name means one person

fn names(staff: TestClient) -> List<Text> {
  staff.send(Server.people.list()).map(it => it.name).sorted()
}

test "nobody is invited under another account's name, and no mail is sent"
    with scenarios, test_tabs {
  play(() => {
    (admin, (quinn, _)) = (signed_in("admin"), invited("quinn", :quality))
    match each("active", "disabled", "invited") {
      "active" => _ = invited("Olga")
      "disabled" => admin.send(Server.people.set_disabled(invited("Olga").1, true))
      else => admin.send(Server.people.invite("Olga", "olga@example.com", :operator))
    }

    wait(1m)
    since = checkpoint()
    for (staff, name) in [(copy quinn, "olga"), (copy admin, " OLGA ")] {
      tab = staff.open_tab("/people")
      enter_invitation(tab, name, "other@example.com")
      tab.click("Invite")
      expect tab.is_visible("Another account has that name.")
    }

    wait(1m)
    expect names(admin) == ["Admin", "Olga", "quinn"] and since.outgoing_calls("MAIL").is_empty()
  })
}

test "an invitation is sent again under its own name or a free one, but not another's"
    with scenarios {
  play(() => {
    (_, (quinn, _)) = (invited("Olga"), invited("quinn", :quality))
    var code = ""
    for name in [UserName("Olga B"), UserName("Olga B"), UserName("Olga C")] {
      since = checkpoint()
      quinn.send(Server.people.invite(name, "second@example.com", :operator))
      code = mailed_code("second", since)
    }

    expect quinn.send(Server.people.invite("olga", "second@example.com", :operator)) fails e
      and e.message == "Another account has that name."
    anonymous().send(Server.reset.set_password(code, "a-password"))  // The last link still works.
    expect names(quinn) == ["Admin", "Olga", "Olga C", "quinn"]
  })
}

test "accounts that already share a name may each keep it" {
  var db = State {}
  db.names.put("first", "Zoë")
  db.names.put("second", "zoë")
  expect not is_anothers_name(db, each("first", "second"), "Zoë")
  expect is_anothers_name(db, "third", "ZOË") and not is_anothers_name(db, "third", "Zoe")
}

test "of two invitations under one name at the same time, just one is saved" with scenarios {
  play(() => {
    simulate(only: [], () => {
      admin = signed_in("admin")
      replies = tasks.map_index(2, i => {
        admin.post_call(Server.people.invite("Olga", "olga{i}@example.com", :operator))
      })

      expect replies.count(reply => reply.status() == 200) == 1
      expect names(admin) == ["Admin", "Olga"]
    })
  })
}
