// Whether there will be a clear card for a booking. It assumes the worst, which is that every
// recorder that goes out uses one up, and that none comes back in time.
import ./slots { Slot }

pub data Supply {
  clear: Size,
  to_wipe: Size,      // These only need the keeper.
  needs: List<Slot>,  // when each of the other recorders will need a card
}

pub type Level = enough | low | none_left

// `ahead` is how many others need a card first.
pub data Outlook { level: Level, clear: Size, to_wipe: Size, ahead: Size }

// Those who start at the same time count as ahead, since any of them may get to the cupboard first.
pub fn outlook(supply: Supply, start: Slot) -> Outlook {
  spec later = supply.needs.count(need => need > start)
  claim result.ahead + later == supply.needs.size
  claim (result.level is :none_left) == (supply.clear <= result.ahead)
  claim (result.level is :enough) == (supply.clear >= result.ahead + 3)

  // Nobody is told that there are enough if those before them could take the last one.
  claim if result.level is :enough { supply.clear > supply.needs.count(need => need <= start) }

  ahead = supply.needs.count(need => need <= start)
  level: Level = match supply.clear - ahead {
    1 | 2 => :low
    else => if supply.clear > ahead { :enough } else { :none_left }
  }

  Outlook { level, clear: supply.clear, to_wipe: supply.to_wipe, ahead }
}

pub table Level.headline(self) -> Str {
  :enough    => "There should be a clear card for you."
  :low       => "Clear cards are running low."
  :none_left => "There may be no clear card for you."
}

pub fn Outlook.explanation(self) -> Text {
  clear = match @clear {
    0 => "No cards are clear"
    1 => "1 card is clear"
    else => "{@clear} cards are clear"
  }

  ahead = match @ahead {
    0 => ""
    1 => ", with 1 booking ahead of yours"
    else => ", with {@ahead} bookings ahead of yours"
  }

  to_wipe = if @to_wipe > 0 { " The keeper can wipe {@to_wipe} more." } else { "" }
  "{clear}{ahead}.{to_wipe}"
}
