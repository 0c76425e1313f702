// The time at the station, whose zone is the server's.
import time
import zone { Zone }
import /share/slots { Slot }

pub fn slot_at(moment: Moment, station: Zone) -> Slot {
  wall = station.to_local(moment)
  slots.slot(wall.date, slots.part_at(wall.time.hour))
}

pub fn day_at(moment: Moment, station: Zone) -> time.Date { station.to_local(moment).date }
