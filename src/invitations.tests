// An invitation is only as good as the keeper who last sent it.
import test_tabs { css }
import server/scenarios { Checkpoint, TestClient, anonymous, checkpoint, last_as_reply, wait }
import ./account { signed_in }
import ./main { play }
import ./people { invited }
import ./reset
import ./roles { Role }

with scenarios

type Removal = disabling | demoting

fn set_removed(keeper: TestClient, id: Str, removal: Removal, is_removed: Bool) {
  keeper.send(match removal {
    :disabling => Server.people.set_disabled(id, is_removed)
    :demoting => Server.people.set_role(id, if is_removed { :reporter } else { :keeper })
  })
}

fn invite(keeper: TestClient, name: Str, role: Role = :reporter) {
  keeper.send(Server.people.invite(name, "{name}@example.com", role))
}

// Tries each link that they've been mailed, and returns whether one let them in.
fn joins(name: Str, since: Checkpoint) -> Bool {
  wait(10s)
  since.outgoing_calls("MAIL {name}@example.com").any(mail => {
    code = Text(last_as_reply([mail]).body.lines()[0].cut('#').1 else return false)
    anonymous().post_call(Server.reset.set_password(code, "a-password")).status() == 200
  })
}

test "a keeper's invitations end for good when they're disabled or demoted" with test_tabs {
  removal = each(Removal.all)
  play(() => {
    (first, (kim, kim_id), since) = (signed_in("keeper"), invited("kim", :keeper), checkpoint())
    invite(kim, "lee", :keeper)
    invite(kim, "max")
    invite(kim, "pat")
    invite(first, "noor")
    expect joins("pat", since)

    for is_removed in [true, false] {
      set_removed(first, kim_id, removal, is_removed)
      expect not joins("lee", since) and not joins("max", since)
    }

    (tab, ended) = (first.open_tab("/cupboard/people"), css(".person small", text: "ended"))
    expect tab.texts(ended) == [
      "lee@example.com, keeper, invitation ended",
      "max@example.com, reporter, invitation ended",
    ]
    expect joins("noor", since) and signed_in("pat").send(Server.account.me()).name == "pat"

    tab.type("Their name", "max")
    tab.type("Their email", "max@example.com")
    tab.click("Invite")
    expect joins("max", since) and signed_in("max").send(Server.account.me()).name == "max"
    expect tab.texts(ended) == ["lee@example.com, keeper, invitation ended"]
    tab.click("Delete lee@example.com")
    expect tab.count(ended) == 0
  })
}
