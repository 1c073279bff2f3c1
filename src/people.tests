import tasks
import test_tabs { css }
import server/scenarios { TestClient, anonymous, checkpoint, wait }
import ./helpers/accounts {
  account_id, invited, joined, mailed_code, pending_invitation, signed_in,
}
import ./main { play }
import ./reset

test "an admin invites someone as an editor, demotes them, and disables them"
    with scenarios, test_tabs {
  play(() => {
    (office, since) = (signed_in("admin").open_tab("/desk/villages"), checkpoint())
    office.click("People")
    office.type("Their name", "ann")
    office.type("Their email", "ann@example.com")
    office.type("Their role", "editor")
    office.click("Invite")
    anonymous().send(Server.reset.set_password(mailed_code("ann", since), "a-password"))

    ann = signed_in("ann")
    expect ann.send(Server.people.list()).size == 2
    office.click("Actions for ann@example.com")
    office.click("Make reader")
    expect ann.send(Server.people.list()) fails e and e.kind is :forbidden
    office.click("Actions for ann@example.com")
    office.click("Disable")
    expect office.texts(css("tbody tr"))
      == ["Admin admin@example.com admin", "ann ann@example.com reader Disabled"]
    expect ann.send(Server.people.list()) fails e and e.kind is :signed_out
  })
}

test "editors can't give a role, or change their equals or an admin" with scenarios {
  play(() => {
    ((ann, _), _) = (invited("ann", :editor), invited("bo", :editor))
    inviting = Server.people.invite("cy", "cy@example.com", :editor)
    expect ann.send(inviting) fails e and e.kind is :forbidden
    for person in ann.send(Server.people.list()) {
      expect ann.send(Server.people.set_disabled(person.id, true)) fails e and e.kind is :forbidden
    }
  })
}

test "an admin can disable another, even the first, but not themselves" with scenarios {
  play(() => {
    ((ann, ann_id), first) = (invited("ann", :admin), signed_in("admin"))
    ann.send(Server.people.set_disabled(account_id(ann, "admin"), true))
    expect first.send(Server.people.list()) fails e and e.kind is :signed_out
    expect ann.send(Server.people.set_disabled(ann_id, true)) fails e and e.kind is :forbidden
  })
}

// ## Withdrawing an invitation

fn listed_names(staff: TestClient) -> List<Text> {
  staff.send(Server.people.list()).map(person => person.name).sorted()
}

test "withdrawing an invitation ends its link, and frees its address" with scenarios, test_tabs {
  play(() => {
    (_, code) = pending_invitation("ann", :editor)
    office = signed_in("admin").open_tab("/desk/people")
    office.click("Actions for ann@example.com")
    office.click("Withdraw the invitation")
    expect office.texts(css("tbody tr")) == ["Admin admin@example.com admin"]
    expect anonymous().send(Server.reset.set_password(code, "a-password")) fails e
      and e.code == "bad-link"

    // The role that she was offered doesn't wait for whoever next has the address.
    expect joined("ann").send(Server.account.my_role()) == :reader
  })
}

test "only someone who outranks an invitation can withdraw it" with scenarios {
  play(() => {
    ((editor, _), (reader, _)) = (invited("nia", :editor), invited("bo"))
    ((to_read, _), (to_run, _)) =
      (pending_invitation("ann"), pending_invitation("cy", each(:editor, :admin)))
    expect reader.send(Server.people.withdraw(to_read)) fails e and e.kind is :forbidden
    expect editor.send(Server.people.withdraw(to_run)) fails e and e.kind is :forbidden
    editor.send(Server.people.withdraw(to_read))
    expect editor.send(Server.people.withdraw(to_read)) fails e and e.kind is :not_found
    expect listed_names(editor) == ["Admin", "bo", "cy", "nia"]
  })
}

test "an invitation that has been accepted can't be withdrawn" with scenarios {
  play(() => {
    (ann, id) = invited("ann")
    expect signed_in("admin").send(Server.people.withdraw(id)) fails e and e.code == "in_use"
    expect ann.send(Server.account.my_name()) == "ann"
  })
}

test "if an invitation is accepted and withdrawn at once, just one of those works" with scenarios {
  play(() => {
    ((id, code), admin) = (pending_invitation("ann"), signed_in("admin"))
    delays = [20ms, 2ms * each(0..40)]
    worked = tasks.map_index(2, i => {
      wait(delays[i])
      reply = if i == 0 {
        anonymous().post_call(Server.reset.set_password(code, "a-password"))
      } else {
        admin.post_call(Server.people.withdraw(id))
      }

      reply.status() == 200
    })

    signing_in = Server.account.sign_in("ann@example.com", "a-password")
    if worked[0] {
      expect not worked[1] and listed_names(admin) == ["Admin", "ann"]
      expect anonymous().send(signing_in) succeeds
    } else {
      expect worked[1] and listed_names(admin) == ["Admin"]
      expect anonymous().send(signing_in) fails _
    }
  })
}
