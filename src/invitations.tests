// What becomes of a manager's invitations when she leaves, or is made a clerk.
import server/scenarios { TestClient, anonymous, checkpoint, kill, start, wait }
import ./account { mailed_code, signed_in }
import ./main { play }
import ./people { id_of, invited }
import ./reset
import ./roles { Role }

// Returns the code in the link that's mailed.
fn invite(sender: TestClient, name: Str, role: Role) -> Text {
  since = checkpoint()
  sender.send(Server.people.invite(name, "{name}@example.com", role))
  mailed_code(name, since)
}

fn lets_in(code: Str) -> Bool {
  anonymous().send(Server.reset.set_password(code, "a-password")) catch refusal {
    return if refusal.kind is :invalid { false } else { panic("{refusal.message}") }
  }

  true
}

// Whether "Forgot your password?" mails them anything. It mails nobody twice in ten minutes.
fn is_mailed_a_link(name: Str) -> Bool {
  wait(11m)
  since = checkpoint()
  anonymous().send(Server.reset.send_link("{name}@example.com"))
  wait(20s)
  not since.outgoing_calls("MAIL {name}@example.com").is_empty()
}

fn names_on_people(manager: TestClient) -> List<Text> {
  manager.send(Server.people.list()).map(it => it.name).sorted()
}

type Removal = disable | demote

fn remove(manager: TestClient, id: Str, how: Removal) {
  match how {
    :disable => manager.send(Server.people.set_disabled(id, true))
    :demote => manager.send(Server.people.set_role(id, :clerk))
  }
}

test "a manager who's disabled or made a clerk can't get back in by her own invitation"
    with scenarios {
  play(() => {
    (owner, (ann, ann_id)) = (signed_in("manager"), invited("ann", :manager))
    expect lets_in(invite(ann, "day", :clerk))
    (her_link, my_link) = (invite(ann, "spare", :manager), invite(owner, "night", :clerk))
    remove(owner, ann_id, each(Removal.disable, Removal.demote))
    kill()
    start([])
    expect names_on_people(owner) == ["Manager", "ann", "day", "night"]
    expect not lets_in(her_link) and not is_mailed_a_link("spare")

    owner.send(Server.people.set_disabled(ann_id, false))
    owner.send(Server.people.set_role(ann_id, :manager))
    expect not lets_in(her_link) and not is_mailed_a_link("spare")
    expect signed_in("day").send(Server.account.my_name()) == "day"
    expect is_mailed_a_link("day") and lets_in(my_link)

    // The address and the name are free again.
    new_link = invite(owner, "spare", :clerk)
    expect not lets_in(her_link) and lets_in(new_link) and not lets_in(her_link)
    expect not signed_in("spare").send(Server.account.is_manager())
  })
}

test "an invitation belongs to whoever sent it last" with scenarios {
  play(() => {
    (owner, (ann, ann_id)) = (signed_in("manager"), invited("ann", :manager))
    role = each(Role.clerk, Role.manager)
    (her_link, my_link) = (invite(ann, "bo", role), invite(owner, "bo", role))
    links_to_cy = [invite(owner, "cy", role), invite(ann, "cy", role)]
    remove(owner, ann_id, :disable)
    expect not lets_in(her_link) and lets_in(my_link)
    expect not links_to_cy.any(link => lets_in(link))
  })
}

test "an invitation can be deleted, whichever role it's for" with scenarios {
  play(() => {
    owner = signed_in("manager")
    link = invite(owner, "bo", each(Role.clerk, Role.manager))
    owner.send(Server.people.withdraw(id_of(owner, "bo")))
    expect names_on_people(owner) == ["Manager"] and not lets_in(link)
  })
}
