// What becomes of a manager's invitations when she leaves, or is made a clerk.
import random
import tasks
import server/scenarios { TestClient, anonymous, checkpoint, kill, start, wait }
import ./account
import ./helpers { id_of, invited, mailed_code, signed_in }
import ./main { play, play_with_old_book }
import ./people
import ./reset
import ./roles { Role }

// Returns the code in the link that's mailed.
fn invite(sender: TestClient, name: Str, role: Role) -> Text {
  since = checkpoint()
  sender.send(Server.people.invite(name, "{name}@example.com", role))
  mailed_code(name, since)
}

fn lets_in(code: Str) -> Bool {
  anonymous().send(Server.reset.set_password(code, "a-password")) catch refusal {
    return if refusal.kind is :invalid { false } else { panic("{refusal.message}") }
  }

  true
}

// Whether "Forgot your password?" mails them anything. It mails nobody twice in ten minutes.
fn is_mailed_a_link(name: Str) -> Bool {
  wait(11m)
  since = checkpoint()
  anonymous().send(Server.reset.send_link("{name}@example.com"))
  wait(20s)
  not since.outgoing_calls("MAIL {name}@example.com").is_empty()
}

fn names_on_people(manager: TestClient) -> List<Text> {
  manager.send(Server.people.list()).map(it => it.name).sorted()
}

type Removal = disable | demote

fn remove(manager: TestClient, id: Str, how: Removal) {
  match how {
    :disable => manager.send(Server.people.set_disabled(id, true))
    :demote => manager.send(Server.people.set_role(id, :clerk))
  }
}

test "a manager who's disabled or made a clerk can't get back in by her own invitation"
    with scenarios {
  play(() => {
    (owner, (ann, ann_id)) = (signed_in("manager"), invited("ann", :manager))
    expect lets_in(invite(ann, "day", :clerk))
    (her_link, my_link) = (invite(ann, "spare", :manager), invite(owner, "night", :clerk))
    remove(owner, ann_id, each(Removal.disable, Removal.demote))
    kill()
    start([])
    expect names_on_people(owner) == ["Manager", "ann", "day", "night"]
    expect not lets_in(her_link) and not is_mailed_a_link("spare")

    owner.send(Server.people.set_disabled(ann_id, false))
    owner.send(Server.people.set_role(ann_id, :manager))
    expect not lets_in(her_link) and not is_mailed_a_link("spare")
    expect signed_in("day").send(Server.account.my_name()) == "day"
    expect is_mailed_a_link("day") and lets_in(my_link)

    // The address and the name are free again.
    new_link = invite(owner, "spare", :clerk)
    expect not lets_in(her_link) and lets_in(new_link) and not lets_in(her_link)
    expect not signed_in("spare").send(Server.account.is_manager())
  })
}

test "an invitation belongs to whoever sent it last" with scenarios {
  play(() => {
    (owner, (ann, ann_id)) = (signed_in("manager"), invited("ann", :manager))
    role = each(Role.clerk, Role.manager)
    (her_link, my_link) = (invite(ann, "bo", role), invite(owner, "bo", role))
    links_to_cy = [invite(owner, "cy", role), invite(ann, "cy", role)]
    remove(owner, ann_id, :disable)
    expect not lets_in(her_link) and lets_in(my_link)
    expect not links_to_cy.any(link => lets_in(link))
  })
}

test "an invitation can be deleted, whichever role it's for" with scenarios {
  play(() => {
    owner = signed_in("manager")
    link = invite(owner, "bo", each(Role.clerk, Role.manager))
    owner.send(Server.people.withdraw(id_of(owner, "bo")))
    expect names_on_people(owner) == ["Manager"] and not lets_in(link)
  })
}

test "an older invitation ends when any manager is disabled or demoted, and not before"
    with scenarios {
  play_with_old_book(() => {
    (owner, (_, ann_id), (_, bo_id)) =
      (signed_in("manager"), invited("ann", :manager), invited("bo"))
    (link, how) = (add_old_invitation(), each(Removal.disable, Removal.demote))
    _ = invite(owner, "cy", :manager)
    for id in [bo_id, id_of(owner, "cy")] { remove(owner, id, how) }
    expect owner.send(Server.people.list()).any(it => it.email == "old@example.com")

    remove(owner, ann_id, how)
    expect names_on_people(owner) == ["Manager", "ann", "bo", "cy"]
    expect not lets_in(link) and not is_mailed_a_link("old")
  })
}

// ## At the same time

test "an invitation that's sent as its sender is removed doesn't outlast her" with scenarios {
  set_time_limit(2m)
  play(() => {
    (owner, (ann, ann_id)) = (signed_in("manager"), invited("ann", :manager))
    how = each(Removal.disable, Removal.demote)
    statuses = simulate(only: [], () => tasks.map_index(2, i => {
      if i == 0 {
        return ann.post_call(Server.people.invite("spare", "spare@example.com", :manager)).status()
      }

      remove(owner, ann_id, how)
      200
    }))

    expect statuses[0] is 200 | 401 | 403
    expect names_on_people(owner) == ["Manager", "ann"] and not is_mailed_a_link("spare")
  })
}

test "a link that's used as its sender is disabled gives an account just if it says so"
    with scenarios {
  set_time_limit(2m)
  play(() => {
    (owner, (ann, ann_id)) = (signed_in("manager"), invited("ann", :manager))
    link = invite(ann, "bo", :clerk)
    answers = simulate(only: [], () => tasks.map_index(2, i => {
      if i == 0 { return lets_in(link) }
      remove(owner, ann_id, :disable)
      true
    }))

    if answers[0] {
      expect signed_in("bo").send(Server.account.my_name()) == "bo"
    } else {
      expect names_on_people(owner) == ["Manager", "ann"]
    }
  })
}

// ## Against a plain list of people, which is written from NOTES.md

// Returns its link.
fn add_old_invitation() -> Text {
  since = checkpoint()
  kill()
  start(["OLD_INVITATION=1"])
  link = mailed_code("old", since)
  kill()
  start(["OLD_INVITATION=0"])
  link
}

// `link` is the newest that they were sent, until they've used it.
data PlainPerson { role: Role, sender: Text?, link: Text?, is_disabled: Bool = false }

data Payroll { people: Map<Text, PlainPerson>, links: List<Text> }

fn Payroll.managers(self) -> List<Text> {
  @people.keys().filter(name => {
    @people.get(name) is some(it) and it.role is :manager and it.link is none and not it.is_disabled
  })
}

fn Payroll.remove(edit self, name: Str, how: Removal) {
  var person = copy (@people.get(name) else never)
  if person.role is :manager and person.link is none {
    @people.retain((_, it) => it.link is none or (it.sender is some(sender) and sender != name))
  }

  match how {
    :disable => person.is_disabled = true
    :demote => person.role = :clerk
  }

  @people[name] = person
}

// Some manager does something to someone else, or they follow their link.
fn take_step(edit rng: random.Rng, edit payroll: Payroll) {
  managers = payroll.managers()
  sender = managers[rng.below(managers.size)]
  name: Text = ["manager", "old", "ann", "bo", "cy", "di"][rng.below(6)]
  if name == sender { return }

  (client, known) = (signed_in(sender), copy payroll.people.get(name))
  choice = rng.below(8)
  if known is none or (choice == 0 and known?.link is not none and known?.is_disabled == false) {
    role = if rng.below(3) == 0 { Role.clerk } else { Role.manager }
    link = invite(client, name, role)
    payroll.people[name] = PlainPerson { role, sender, link }
    payroll.links.push(link)
    return
  }

  (person, id) = (known else never, id_of(client, name))
  match choice {
    1 | 2 => {
      how = if choice == 1 { Removal.disable } else { Removal.demote }
      remove(client, id, how)
      payroll.remove(name, how)
    }
    3 | 4 => {
      client.send(Server.people.set_role(id, :manager))
      payroll.people[name] = PlainPerson { ..person, role: :manager }
    }
    else => if person.is_disabled {
      client.send(Server.people.set_disabled(id, false))

      // Disabling an invitee ended their link, so they're left waiting for another.
      link = person.link.map(_ => Text(""))
      payroll.people[name] = PlainPerson { ..person, link, is_disabled: false }
    } else if person.link is some(link) and link != "" and choice > 5 {
      expect lets_in(link)
      payroll.people[name] = PlainPerson { ..person, link: none }
    }
  }
}

test "whatever the managers do to each other, just the right invitations let anyone in"
    with scenarios {
  set_time_limit(3m)
  play_with_old_book(() => {
    old_link = add_old_invitation()
    var rng = random.new(each(0..12)), payroll = Payroll { people: Map(), links: [old_link] }
    payroll.people["manager"] = PlainPerson { role: :manager, sender: none, link: none }
    payroll.people["old"] = PlainPerson { role: :clerk, sender: none, link: old_link }
    for _ in 0..40 {
      wait(1m)
      take_step(edit rng, edit payroll)
      listed = signed_in(payroll.managers()[0]).send(Server.people.list())
      expect listed.map(it => (it.email, it.role.name, it.is_invited, it.is_disabled)).sorted()
        == payroll.people
          .map((name, it) => {
            (Text("{name}@example.com"), it.role.name, it.link is not none, it.is_disabled)
          })
          .sorted()
    }

    for link in payroll.links {
      expect lets_in(link) == payroll.people.any((_, it) => it.link == link and not it.is_disabled)
    }
  })
}
