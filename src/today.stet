// What a reporter's first screen shows.
import server/backend { Now, ServerZone, User }
import /share/slots { Slot }
import ./kits { Kit }
import ./state { State }
import ./station_clock

pub data Today { now: Slot, booked: List<Kit> }

export query mine(user: User, db: State, moment: Now, zone: ServerZone) -> Today {
  now = station_clock.slot_at(moment, zone)
  Today { now, booked: kits.booked_by(db, user.id, now) }
}
