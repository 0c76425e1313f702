import calls { Edit }
import server/scenarios
import ./account { UserName }
import ./main { play }
import ./people { invited }
import ./rows/item { ItemName }
import ./station { item_id, stocked }
import ./stock

// Every call that gives something a name.
type Naming = inviting | renaming | adding_item | editing_item

test "nothing is given a name that's drawn just like another's" with scenarios {
  naming = each(Naming.all)
  (name, is_alike) = each(
    (" zoë fife ", true),
    ("Zoe\u{308} Fife", true),
    ("Zoë  Fife", true),
    ("Zoë\u{a0}Fife", true),
    ("Zoë\nFife", true),
    ("Zoë Fife\u{200b}", true),
    ("Zoë Fi\u{ad}fe", true),
    ("Zoë \u{200e} Fife", true),
    ("Zoe\u{2060}\u{308} Fife", true),
    ("Zoë \u{fb01}fe", true),
    ("Zoe Fife", false),
    ("Zoë Fife 2", false),
    ("ZoëFife", false),
  )
  play(() => {
    (keeper, (bo, _)) = (stocked(), invited("bo"))
    keeper.send(Server.people.invite("Zoë Fife", "zoe@example.com", :reporter))
    keeper.send(Server.stock.add_item(:recorder, "Zoë Fife", "", :red))
    id = item_id(keeper, "Heron")
    was = keeper.send(Server.stock.details(id))
    edited = stock.Details { ..was, name: ItemName(name) }
    reply = match naming {
      :inviting =>
        keeper.post_call(Server.people.invite(UserName(name), "cy@example.com", :reporter))
      :renaming => bo.post_call(Server.account.rename(Edit.of("bo", UserName(name))))
      :adding_item => keeper.post_call(Server.stock.add_item(:recorder, ItemName(name), "", :red))
      :editing_item => keeper.post_call(Server.stock.update_item(id, Edit.of(was, edited)))
    }

    expect if is_alike { reply.contains("already") } else { reply.status() == 200 }
  })
}
