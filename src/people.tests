import test_tabs { css }
import server/scenarios { TestClient, anonymous, becomes_true, checkpoint }
import ./account { joined, mailed_code, signed_in }
import ./catalog
import ./loans
import ./main { play }
import ./people
import ./reset
import ./roles { Role }
import ./testing/steps { add_orchestra }

// Returns someone whom the admin has invited, and their account's id.
pub fn invited(name: Str, role: Role = :member, orchestra: Text? = none) -> (TestClient, Text) {
  (admin, since) = (signed_in("admin"), checkpoint())
  admin.send(Server.people.invite(name, "{name.lower_ascii()}@example.com", role, orchestra))
  anonymous().send(Server.reset.set_password(mailed_code(name, since), "a-password"))
  (signed_in(name), id_of(admin, name))
}

fn id_of(staff: TestClient, name: Str) -> Text {
  everyone = staff.send(Server.people.list())
  copy (everyone.first_where(it => it.email == "{name.lower_ascii()}@example.com")
    else panic("not listed")).id
}

test "an admin invites someone as staff, demotes them, and disables them"
    with scenarios, test_tabs {
  play(() => {
    (office, since) = (signed_in("admin").open_tab("/account"), checkpoint())
    office.click("People")
    office.click("Invite someone")
    office.type("Their name", "ann")
    office.type("Their email", "ann@example.com")
    office.type("Their role", "staff")
    office.click("Invite")
    anonymous().send(Server.reset.set_password(mailed_code("ann", since), "a-password"))

    ann = signed_in("ann")
    expect ann.send(Server.people.list()).size == 2
    office.click("Manage ann@example.com")
    office.click("Change role to Orchestra")
    office.click("Change the role")
    expect ann.send(Server.people.list()) fails e and e.kind is :forbidden
    office.click("Manage ann@example.com")
    office.click("Disable")
    expect ann.send(Server.people.list()) fails e and e.kind is :signed_out
  })
}

test "staff can't give a role, or change their equals or an admin" with scenarios {
  play(() => {
    ((ann, _), _) = (invited("ann", :staff), invited("bo", :staff))
    inviting = Server.people.invite("cy", "cy@example.com", :staff)
    expect ann.send(inviting) fails e and e.kind is :forbidden
    brno = add_orchestra(ann, "Brno")
    for person in ann.send(Server.people.list()) {
      linking = Server.people.link(person.id, Seen.of(none), brno)
      expect ann.send(linking) fails e and e.kind is :forbidden
      expect ann.send(Server.people.set_disabled(person.id, true)) fails e and e.kind is :forbidden
    }
  })
}

test "an admin can disable another, even the first, but not themselves" with scenarios {
  play(() => {
    ((ann, ann_id), first) = (invited("ann", :admin), signed_in("admin"))
    ann.send(Server.people.set_disabled(id_of(ann, "admin"), true))
    expect first.send(Server.people.list()) fails e and e.kind is :signed_out
    expect ann.send(Server.people.set_disabled(ann_id, true)) fails e and e.kind is :forbidden
  })
}

test "a newcomer sees nothing until a librarian links them, or after they're unlinked"
    with scenarios, test_tabs {
  play(() => {
    (librarian, ann) = (signed_in("admin"), joined("ann"))
    _ = add_orchestra(librarian, "Brno Philharmonic")
    (tab, office) = (ann.open_tab("/"), librarian.open_tab("/people"))
    tab.type("Which orchestra do you work for?", "The one in Brno")
    tab.click("Tell the library")
    expect ann.send(Server.catalog.list()) fails e and e.kind is :forbidden

    expect becomes_true(15s, () => office.is_visible("The one in Brno"))
    office.click("Manage ann@example.com")
    office.click("Link to an orchestra")
    office.type("Orchestra", "brno")
    office.press("down")
    office.press("enter")
    office.click("Save")
    expect becomes_true(15s, () => tab.texts(css("h1")) == ["Brno Philharmonic"])

    office.click("Manage ann@example.com")
    office.click("Link to an orchestra")
    expect office.value("Orchestra") == "Brno Philharmonic"
    office.type("Orchestra", "")
    office.click("Save")
    expect ann.send(Server.catalog.list()) fails e and e.kind is :forbidden
  })
}

test "someone can be invited straight into their orchestra" with scenarios, test_tabs {
  play(() => {
    librarian = signed_in("admin")
    _ = add_orchestra(librarian, "Brno Philharmonic")
    (office, since) = (librarian.open_tab("/people"), checkpoint())
    office.click("Invite someone")
    office.type("Their name", "ann")
    office.type("Their email", "ann@example.com")
    office.type("Orchestra", "Brno Philharmonic")
    office.click("Invite")
    anonymous().send(Server.reset.set_password(mailed_code("ann", since), "a-password"))
    expect signed_in("ann").send(Server.account.me()).standing == :member("Brno Philharmonic")
  })
}

test "nobody can link themselves to an orchestra" with scenarios {
  play(() => {
    (brno, (ann, ann_id)) = (add_orchestra(signed_in("admin"), "Brno"), invited("ann"))
    linking = Server.people.link(ann_id, Seen.of(none), brno)
    expect ann.send(linking) fails e and e.kind is :forbidden
  })
}

test "a librarian can't link themselves, and so stay in an orchestra once they're demoted"
    with scenarios {
  play(() => {
    (admin, (lena, id)) = (signed_in("admin"), invited("lena", :staff))
    linking = Server.people.link(id, Seen.of(none), add_orchestra(admin, "Brno"))
    expect lena.send(linking) fails e and e.kind is :forbidden
    admin.send(Server.people.set_role(id, :member))
    expect lena.send(Server.loans.list()) fails e and e.kind is :forbidden
  })
}
