// How many times a reporter has said that a card can be wiped. `State.rules` refuses a change that
// releases a card without adding to this. It has a module of its own so that not even the parts of
// the state can set it, which leaves `add_one`, and main.stet lists who may reach that. Spares that
// are said to be unused are counted in the same way.
import server/store

pub type Releases { pub readonly count: Int = 0, pub readonly unused_spares: Int = 0 }

pub Releases is store.Row

pub fn Releases.new() -> Releases { Releases {} }

pub fn Releases.add_one(edit self) { @count += 1 }

pub fn Releases.add_unused_spare(edit self) { @unused_spares += 1 }
