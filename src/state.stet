// What the server saves, and the rules that every change has to follow. The rows' types are in
// rows/, and access.stet says who may see and do what.
import server/members
import server/saved_state
import server/store
import ./roles { Role }
import ./rows/card { Card, CardIndexes }
import ./rows/item { Item }
import ./rules/card_rules

// A form shows the message that follows each `where`.
pub type UserName = Text
  where not it.is_blank() and it.char_count() <= 100, "Enter a name of up to 100 characters."

pub type State {
  // By user id. Show these to others, and not email addresses.
  pub names: store.Table<Text, UserName> = store.Table(),
  pub items: store.Table<Text, Item> = store.Table(),                              // by id
  pub cards: store.Table<Int, Card, store.InMemory, CardIndexes> = store.Table(),  // by number
}

pub State is store.Tables

pub const database = saved_state.Database<State>.new()

// Users sign in with an email address that they've shown is theirs. Their session is in a cookie.
pub const store_options: saved_state.Options = saved_state.Options {
  members: members.Options {
    token_transport: :cookie,
    names: :confirmed_emails,
    top_role: Role.keeper.rank(),  // so that a keeper who leaves can be removed by another
  },
}

pub State is saved_state.Stored {
  keeps_members = true
  keeps_jobs = true
  staff_role = Role.keeper.rank()

  // This runs after every change, whichever mutation, job or sign-up made it. If a rule is broken,
  // nothing is saved. Each `proved require` shows that no mutation or job can break its rule.
  fn rules(before: State, after: State, edit tx: saved_state.Tx) {
    State { names, items, cards } = after
    is_keeper = tx.role >= Role.keeper.rank()

    only_own_name = names.all_changes(before.names, (member_id, _, _) => member_id == tx.user_id)
    tx.guard_rule("only a keeper can set someone else's name", only_own_name or is_keeper)

    same_items = items.all_changes(before.items, (_, _, _) => false)
    kept_stock = tx.keeps_rule("only a keeper can change the equipment", same_items or is_keeper)
    proved require kept_stock

    audio_is_safe = cards.all_changes(before.cards, (_, was, now) => {
      card_rules.keeps_audio_safe(was, now, tx.user_id)
    })

    kept_audio = tx.keeps_rule("only its reporter can release a card", audio_is_safe)
    proved require kept_audio

    cards_in_order = cards.all_changes(before.cards, (_, was, now) => {
      card_rules.is_allowed_step(was, now, tx.user_id, is_keeper)
    })

    kept_card_steps = tx.keeps_rule("a card goes round one step at a time", cards_in_order)
    proved require kept_card_steps
  }
}
