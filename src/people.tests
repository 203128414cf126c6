import test_tabs { css }
import server/scenarios { TestClient, anonymous, checkpoint }
import ./account { mailed_code, signed_in }
import ./main { play }
import ./reset
import ./roles { Role }

// Returns someone whom the admin has invited, and their account's id.
pub fn invited(name: Str, role: Role = :assistant) -> (TestClient, Text) {
  (admin, since) = (signed_in("admin"), checkpoint())
  admin.send(Server.people.invite(name, "{name}@example.com", role))
  anonymous().send(Server.reset.set_password(mailed_code(name, since), "a-password"))
  (signed_in(name), id_of(admin, name))
}

fn listed_as(staff: TestClient, name: Str) -> Person {
  staff.send(Server.people.list()).first_where(it => it.email == "{name}@example.com")
    else panic("not listed")
}

fn id_of(staff: TestClient, name: Str) -> Text { listed_as(staff, name).id }

test "an admin invites someone as a lead, demotes them, and disables them"
    with scenarios, test_tabs {
  play(() => {
    (office, since) = (signed_in("admin").open_tab("/account"), checkpoint())
    office.click("People")
    office.click("Invite someone")
    office.type("Their name", "ann")
    office.type("Their email", "ann@example.com")
    office.type("Their role", "lead")
    office.click("Invite")
    anonymous().send(Server.reset.set_password(mailed_code("ann", since), "a-password"))

    ann = signed_in("ann")
    expect ann.send(Server.people.list()).size == 2
    office.click("Manage ann@example.com")
    office.click("Make assistant")
    expect ann.send(Server.people.list()) fails e and e.kind is :forbidden
    office.click("Manage ann@example.com")
    office.click("Disable")
    expect ann.send(Server.people.list()) fails e and e.kind is :signed_out
  })
}

test "a lead can't give a role, or change their equals or an admin" with scenarios {
  play(() => {
    ((ann, _), _) = (invited("ann", :lead), invited("bo", :lead))
    inviting = Server.people.invite("cy", "cy@example.com", :lead)
    expect ann.send(inviting) fails e and e.kind is :forbidden
    for person in ann.send(Server.people.list()) {
      expect ann.send(Server.people.set_disabled(person.id, true)) fails e and e.kind is :forbidden
    }
  })
}

test "only an admin disables or enables an assistant" with scenarios {
  play(() => {
    ((max, _), (ann, ann_id), admin) = (invited("max", :lead), invited("ann"), signed_in("admin"))
    expect max.send(Server.people.set_disabled(ann_id, true)) fails e and e.kind is :forbidden
    expect ann.send(Server.account.my_name()) == "ann"

    admin.send(Server.people.set_disabled(ann_id, true))
    expect max.send(Server.people.set_disabled(ann_id, false)) fails e and e.kind is :forbidden
    expect listed_as(max, "ann").is_disabled
  })
}

test "a lead can send an invitation again, and only an admin can rename or withdraw it"
    with scenarios {
  play(() => {
    ((max, _), admin, start) = (invited("max", :lead), signed_in("admin"), checkpoint())
    max.send(Server.people.invite("Dee", "dee@example.com", :assistant))
    (dee, first_code) = (listed_as(max, "dee"), mailed_code("dee", start))
    expect dee.name == "Dee"
    expect max.send(Server.people.withdraw(dee.id)) fails e and e.kind is :forbidden

    (name, email): (UserName, Text) =
      each(("Someone Else", "dee@example.com"), ("max", "Dee@Example.com"))
    since = checkpoint()
    max.send(Server.people.invite(name, email, :assistant))
    expect mailed_code("dee", since) != first_code
    expect listed_as(max, "dee") == dee

    admin.send(Server.people.invite("Dee Okoro", "dee@example.com", :assistant))
    expect listed_as(max, "dee") == Person { ..dee, name: "Dee Okoro" }
    admin.send(Server.people.withdraw(dee.id))
    expect not max.send(Server.people.list()).any(person => person.id == dee.id)
  })
}

test "inviting someone again doesn't let a lead change their role, or let them back in"
    with scenarios {
  play(() => {
    ((max, _), admin) = (invited("max", :lead), signed_in("admin"))
    (role, is_disabled) = each((Role.lead, false), (Role.admin, false), (Role.assistant, true))
    admin.send(Server.people.invite("Dee", "dee@example.com", role))
    if is_disabled {
      admin.send(Server.people.set_disabled(id_of(admin, "dee"), true))
    }

    dee = listed_as(max, "dee")
    expect max.send(Server.people.invite("Dee", "dee@example.com", each(Role.all))) fails _
    expect listed_as(max, "dee") == dee
  })
}

test "a lead is offered no change to anyone's account" with scenarios, test_tabs {
  play(() => {
    ((max, _), _) = (invited("max", :lead), invited("ann"))
    tab = max.open_tab("/people")
    tab.click("Invite someone")
    tab.type("Their name", "Dee")
    tab.type("Their email", "dee@example.com")
    tab.click("Invite")
    expect tab.is_visible("dee@example.com") and tab.count(css("tbody button")) == 0
    expect signed_in("admin").open_tab("/people").count(css("tbody button[aria-haspopup]")) == 3
  })
}

test "an admin can disable another, even the first, but not themselves" with scenarios {
  play(() => {
    ((ann, ann_id), first) = (invited("ann", :admin), signed_in("admin"))
    ann.send(Server.people.set_disabled(id_of(ann, "admin"), true))
    expect first.send(Server.people.list()) fails e and e.kind is :signed_out
    expect ann.send(Server.people.set_disabled(ann_id, true)) fails e and e.kind is :forbidden
  })
}

test "someone who is enabled again can sign in" with scenarios {
  play(() => {
    ((_, ann_id), admin) = (invited("ann"), signed_in("admin"))
    for is_disabled in [true, false] { admin.send(Server.people.set_disabled(ann_id, is_disabled)) }
    expect signed_in("ann").send(Server.account.my_name()) == "ann"
  })
}

test "withdrawing an invitation ends its link, and frees its name and address" with scenarios {
  play(() => {
    (admin, since) = (signed_in("admin"), checkpoint())
    admin.send(Server.people.invite("ann", "ann@example.com", :assistant))
    code = mailed_code("ann", since)
    admin.send(Server.people.withdraw(id_of(admin, "ann")))
    expect anonymous().send(Server.reset.set_password(code, "a-password")) fails e
      and e.kind is :invalid

    (_, ann_id) = invited("ann")
    expect admin.send(Server.people.withdraw(ann_id)) fails e and e.code == "in_use"
  })
}

test "a further admin from the settings gets a name that's free" {
  var db = State {}
  db.names.put("first", "Admin")
  db.names.put("stranger", "admin 2")
  name_admin(edit db, "new")
  expect db.names.get("new") == "Admin 3"
}
