// An invitation is only as good as the keeper who last sent it.
import random
import tasks
import test_tabs { BrowserTab, css }
import server/scenarios {
  Checkpoint, TestClient, anonymous, checkpoint, kill, last_as_reply, move_clock, set_peer, start,
  wait,
}
import ./account { signed_in }
import ./main { play }
import ./people { invited }
import ./reset
import ./roles { Role }

with scenarios

type Removal = disabling | demoting

fn set_removed(keeper: TestClient, id: Str, removal: Removal, is_removed: Bool) {
  keeper.send(match removal {
    :disabling => Server.people.set_disabled(id, is_removed)
    :demoting => Server.people.set_role(id, if is_removed { :reporter } else { :keeper })
  })
}

fn invite(keeper: TestClient, name: Str, role: Role = :reporter) {
  keeper.send(Server.people.invite(name, "{name}@example.com", role))
}

// Tries each link that they've been mailed, and returns whether one let them in.
fn joins(name: Str, since: Checkpoint) -> Bool {
  wait(10s)
  since.outgoing_calls("MAIL {name}@example.com").any(mail => {
    code = Text(last_as_reply([mail]).body.lines()[0].cut('#').1 else return false)
    anonymous().post_call(Server.reset.set_password(code, "a-password")).status() == 200
  })
}

fn ended_in(tab: BrowserTab) -> List<Text> {
  tab.texts(css(".person small")).filter(it => it.contains("ended"))
}

test "a keeper's invitations end for good when they're disabled or demoted" with test_tabs {
  removal = each(Removal.all)
  play(() => {
    (first, (kim, kim_id), since) = (signed_in("keeper"), invited("kim", :keeper), checkpoint())
    invite(kim, "lee", :keeper)
    invite(kim, "max")
    invite(kim, "pat")
    invite(first, "noor")
    expect joins("pat", since)

    for is_removed in [true, false] {
      set_removed(first, kim_id, removal, is_removed)
      expect not joins("lee", since) and not joins("max", since)
    }

    tab = first.open_tab("/cupboard/people")
    expect ended_in(tab) == [
      "lee@example.com, keeper, invitation ended",
      "max@example.com, reporter, invitation ended",
    ]
    expect joins("noor", since) and signed_in("pat").send(Server.account.me()).name == "pat"

    tab.type("Their name", "max")
    tab.type("Their email", "max@example.com")
    tab.click("Invite")
    expect joins("max", since) and signed_in("max").send(Server.account.me()).name == "max"
    expect ended_in(tab) == ["lee@example.com, keeper, invitation ended"]
    tab.click("Delete lee@example.com")
    expect ended_in(tab).is_empty()
  })
}

// ## At random

// What a plain record says of a guest's invitation.
type Standing = uninvited | sent_by(keeper: Int) | ended | accepted

type Office {
  first: TestClient,
  keeper_ids: List<Text>,
  removals: List<Set<Removal>> = [Set(), Set()],  // that are in force, for each of those
  guests: List<Standing> = List.filled(12, Standing.uninvited),
  since: Checkpoint,
}

fn guest_name(guest: Int) -> Text { "guest{guest}x" }

fn Office.invite(edit self, keeper: Int, guest: Int, role: Role) {
  if not @removals[keeper].is_empty() or @guests[guest] is :accepted { return }
  invite(signed_in("keeper{keeper}"), guest_name(guest), role)
  @guests[guest] = :sent_by(keeper)
}

fn Office.set_removed(edit self, keeper: Int, removal: Removal, is_removed: Bool) {
  set_removed(@first, @keeper_ids[keeper], removal, is_removed)
  if is_removed {
    @removals[keeper].add(removal)
    @guests = @guests.map(it => if it == :sent_by(keeper) { Standing.ended } else { it })
  } else {
    _ = @removals[keeper].swap_remove(removal)
  }
}

// Every button that People has for an account is tried, and then the guest asks for a new link.
fn Office.try_to_revive(self, guest: Int) {
  email: Text = "{guest_name(guest)}@example.com"
  if @first.send(Server.people.list()).first_where(it => it.email == email) is some(person) {
    _ = @first.post_call(Server.people.set_disabled(person.id, false))
    _ = @first.post_call(Server.people.set_role(person.id, :keeper))
  }

  move_clock(11m)
  anonymous().send(Server.reset.send_link(email))
}

fn Office.try_links(edit self, guest: Int) {
  if @guests[guest] is :accepted { return }
  has_joined = joins(guest_name(guest), @since)
  expect has_joined == (@guests[guest] is :sent_by(_))
  if has_joined { @guests[guest] = :accepted }
}

test "someone joins just if the keeper who last invited them has been a keeper ever since" {
  set_time_limit(2m)
  seed = each(1..=6)
  play(() => {
    keeper_ids = [invited("keeper0", :keeper).1, invited("keeper1", :keeper).1]
    var office = Office { first: signed_in("keeper"), keeper_ids, since: checkpoint() }
    var dice = random.new(seed)
    for _ in 0..100 {
      (keeper, guest) = (dice.below(2), dice.below(office.guests.size))
      match dice.below(16) {
        0..=6 => office.invite(keeper, guest, Role.all[dice.below(2)])
        7 => office.set_removed(keeper, Removal.all[dice.below(2)], true)
        8..=11 => office.set_removed(keeper, Removal.all[dice.below(2)], false)
        12..=14 => office.try_to_revive(guest)
        else => office.try_links(guest)
      }
    }

    for guest in 0..office.guests.size { office.try_links(guest) }
    accounts = office.first.send(Server.people.list())
    expect accounts.size == 3 + office.guests.count(it => it is not :uninvited)
    for guest, standing in office.guests {
      if standing is :accepted { _ = signed_in(guest_name(guest)).send(Server.account.me()) }
    }
  })
}

test "an invitation that's still waiting to be mailed ends too, and stays ended after a restart" {
  removal = each(Removal.all)
  play(() => {
    (first, (kim, kim_id), since) = (signed_in("keeper"), invited("kim", :keeper), checkpoint())
    set_peer("smtp", :down)
    invite(kim, "lee", :keeper)
    set_removed(first, kim_id, removal, true)
    kill()
    set_peer("smtp", :ok)
    start([])
    wait(1m)
    expect not joins("lee", since)
  })
}

test "an invitation that's sent just as its keeper is removed doesn't work" {
  (removal, kims_turn) = (each(Removal.all), each(0, 1))
  play(() => {
    (first, (kim, kim_id), since) = (signed_in("keeper"), invited("kim", :keeper), checkpoint())
    _ = tasks.map_index(2, i => if i == kims_turn {
      _ = kim.post_call(Server.people.invite("lee", "lee@example.com", :keeper))
    } else {
      set_removed(first, kim_id, removal, true)
    })

    expect not joins("lee", since)
  })
}
