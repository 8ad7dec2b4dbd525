import test_tabs { css, open_tab }
import server/scenarios { TestClient, anonymous, checkpoint, wait }
import ./account { mailed_code, signed_in }
import ./helpers { bench_of, prepared }
import ./main { play }
import ./own_sessions
import ./people
import ./reset
import ./roles { Role }

// Someone who is signed in, and the id of their account.
pub data TestUser { id: Text, client: TestClient }

// Returns someone whom the admin has invited, and who has accepted.
pub fn invited(name: Str, role: Role = :panelist) -> TestUser {
  (admin, since) = (signed_in("admin"), checkpoint())
  admin.send(Server.people.invite(name, "{name}@example.com", role))
  anonymous().send(Server.reset.set_password(mailed_code(name, since), "a-password"))
  TestUser { client: signed_in(name), id: account_id(admin, name) }
}

// `mailbox` is the part of their address before the @.
fn account_id(staff: TestClient, mailbox: Str) -> Text {
  everyone = staff.send(Server.people.list())
  copy (everyone.first_where(it => it.email == "{mailbox}@example.com") else panic("not listed")).id
}

test "an admin invites a technician, demotes them, and disables them" with scenarios, test_tabs {
  play(() => {
    (office, since) = (signed_in("admin").open_tab("/"), checkpoint())
    office.click("People")
    office.type("Their name", "ann")
    office.type("Their email", "ann@example.com")
    office.type("Their role", "technician")
    office.click("Invite")
    anonymous().send(Server.reset.set_password(mailed_code("ann", since), "a-password"))

    ann = signed_in("ann")
    expect ann.send(Server.people.list()).size == 2
    office.click("Make ann@example.com panelist")
    expect ann.send(Server.people.list()) fails e and e.kind is :forbidden
    office.click("Disable ann@example.com")
    expect ann.send(Server.people.list()) fails e and e.kind is :signed_out
  })
}

test "a technician can't give a role, or change their equals or an admin" with scenarios {
  play(() => {
    (ann, _) = (invited("ann", :technician).client, invited("bo", :technician))
    inviting = Server.people.invite("cy", "cy@example.com", :technician)
    expect ann.send(inviting) fails e and e.kind is :forbidden
    for person in ann.send(Server.people.list()) {
      expect ann.send(Server.people.set_disabled(person.id, true)) fails e and e.kind is :forbidden
    }
  })
}

// An invitation sets a name and a role, so it mustn't be a way round those rules.
test "inviting someone again doesn't let a technician demote or rename them" with scenarios {
  play(() => {
    (tess, admin, _) = (invited("tess", :technician).client, signed_in("admin"), invited("ann"))
    admin.send(Server.people.invite("tom", "tom@example.com", :technician))
    everyone = admin.send(Server.people.list())
    for name in ["tom", "admin", "ann"] {
      expect tess.send(Server.people.invite("Mal", "{name}@example.com", :panelist)) fails _
    }

    expect admin.send(Server.people.list()) == everyone
  })
}

test "an admin can disable another, even the first, but not themselves" with scenarios {
  play(() => {
    (ann, first) = (invited("ann", :admin), signed_in("admin"))
    ann.client.send(Server.people.set_disabled(account_id(ann.client, "admin"), true))
    expect first.send(Server.people.list()) fails e and e.kind is :signed_out
    expect ann.client.send(Server.people.set_disabled(ann.id, true)) fails e
      and e.kind is :forbidden
  })
}

// ## An address that's already invited

fn accept(code: Str) {
  anonymous().send(Server.reset.set_password(code, "a-password"))
}

test "someone else can't be invited at an address whose invitation is waiting"
    with scenarios, test_tabs {
  play(() => {
    room = prepared([])
    (tess, before) = (copy room.tess, checkpoint())
    tess.send(Server.people.invite("Chris Lee", "lab@example.com", :panelist))
    code = mailed_code("lab", before)
    _ = room.add([account_id(tess, "lab")])

    (tab, since) = (tess.open_tab("/people"), checkpoint())
    tab.type("Their name", "Dana Wu")
    tab.type("Their email", "LAB@example.com")
    tab.click("Invite")
    wait(1m)
    expect bench_of(tess, room.id).tasters.map(it => (it.name, it.tray)) == [("Chris Lee", 1)]
    expect tab.has_text(css("form"), "Chris Lee (panelist) is already invited at that address.")
    expect since.outgoing_calls("MAIL") == []

    accept(code)
    expect signed_in("lab").send(Server.account.my_name()) == "Chris Lee"
  })
}

test "nobody can create an account at an address whose invitation is waiting"
    with scenarios, test_tabs {
  play(() => {
    (room, admin) = (prepared([]), signed_in("admin"))
    admin.send(Server.people.invite("Chris Lee", "lab@example.com", :technician))
    _ = room.add([account_id(admin, "lab")])
    wait(1m)  // so that the next mail to that address is the code

    (tab, since) = (open_tab("/"), checkpoint())
    tab.click("Create an account")
    tab.type("Email", "lab@example.com")
    tab.type("Name", "Dana Wu")
    tab.type("Password", "a-password")
    tab.click("Join")
    tab.type("Code", mailed_code("lab", since))
    tab.click("Join")
    expect tab.texts(css("[role=alert]")).any(it => it.starts_with("You've already been invited."))
    tab.reload()
    expect tab.is_visible("Sign in") and not tab.is_visible("Sign out")
    expect anonymous().send(Server.account.sign_in("lab@example.com", "a-password")) fails _

    listed = admin.send(Server.people.list()).filter(it => it.email == "lab@example.com")
    expect listed.map(it => (it.name, it.role, it.is_invited)) == [("Chris Lee", :technician, true)]
    expect room.trays().map(it => (it.name, it.number)) == [("Chris Lee", 1)]
  })
}

test "a refused invitation can be sent once the first is deleted, without typing it again"
    with scenarios, test_tabs {
  play(() => {
    admin = signed_in("admin")
    admin.send(Server.people.invite("Chris Lea", "lab@example.com", :panelist))
    tab = admin.open_tab("/people")
    tab.type("Their name", "Chris Lee")
    tab.type("Their email", "lab@example.com")
    tab.click("Invite")
    tab.click("Delete lab@example.com")
    tab.click("Invite")
    expect admin.send(Server.people.list()).map(it => it.name) == ["Admin", "Chris Lee"]
  })
}

test "a technician who is invited again as a panelist is still a technician" with scenarios {
  play(() => {
    admin = signed_in("admin")
    admin.send(Server.people.invite("Tom", "tom@example.com", :technician))
    expect admin.send(Server.people.invite("Tom", "tom@example.com", :panelist)) fails e
      and e.message.starts_with("Tom (technician) is already invited at that address.")
    expect admin.send(Server.people.list()).map(it => it.role) == [:admin, :technician]
  })
}

test "the same person is sent a new link, and deleting their invitation frees the address"
    with scenarios {
  play(() => {
    room = prepared([])
    tess = room.tess
    codes = List.filled_by(2, _ => {
      since = checkpoint()
      tess.send(Server.people.invite("Chris Lee", "lab@example.com", :panelist))
      mailed_code("lab", since)
    })

    expect codes[0] != codes[1]
    chris = account_id(tess, "lab")
    _ = room.add([copy chris])
    tess.send(Server.people.withdraw(chris))

    since = checkpoint()
    tess.send(Server.people.invite("Dana Wu", "lab@example.com", :panelist))
    accept(mailed_code("lab", since))
    expect signed_in("lab").send(Server.own_sessions.list()) == []
    expect bench_of(tess, room.id).tasters.map(it => it.name) == ["Chris Lee"]
  })
}

table Invitee | name: Str   | role: Role {
  chris       | "Chris Lee" | :panelist
  in_capitals | "CHRIS LEE" | :panelist
  technician  | "Chris Lee" | :technician
  admin       | "Chris Lee" | :admin
  dana        | "Dana Wu"   | :panelist
}

type Meanwhile = nothing | accepts | expires | is_disabled | is_made_technician

test "no second invitation changes anyone, and only the very same one is sent" with scenarios {
  play(() => {
    (tess, admin, before) = (invited("tess", :technician).client, signed_in("admin"), checkpoint())
    admin.send(Server.people.invite("Chris Lee", "lab@example.com", :panelist))
    (code, id) = (mailed_code("lab", before), account_id(admin, "lab"))
    meanwhile = each(Meanwhile.all)
    match meanwhile {
      :nothing => {}
      :accepts => accept(code)
      :expires => wait(170h)
      :is_disabled => admin.send(Server.people.set_disabled(id, true))
      :is_made_technician => admin.send(Server.people.set_role(id, :technician))
    }

    everyone = admin.send(Server.people.list())
    role: Role = if meanwhile is :is_made_technician { :technician } else { :panelist }
    for (inviter, is_admin) in [(copy tess, false), (copy admin, true)] {
      for invitee in Invitee.all {
        for address in ["lab@example.com", "LAB@Example.com"] {
          (name, since) = (UserName.of(invitee.name) else never, checkpoint())
          reply = inviter.post_call(Server.people.invite(name, address, invitee.role))
          wait(20s)
          expect admin.send(Server.people.list()) == everyone

          is_sent = (invitee.name, invitee.role) == ("Chris Lee", role)
            and meanwhile is not :accepts | :is_disabled
            and (is_admin or role is :panelist)
          expect (reply.status() == 200) == is_sent
          is_other = (invitee.name, invitee.role) != ("Chris Lee", role)
          if is_other and meanwhile is not :accepts and (is_admin or invitee.role is :panelist) {
            expect reply.contains("Chris Lee ({role.name}) is already invited")
          }

          expect since.outgoing_calls("MAIL").size == if is_sent { 1 } else { 0 }
        }
      }
    }
  })
}
