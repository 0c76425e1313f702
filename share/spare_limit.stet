// Nobody can sign out a spare card if they'd then have more than this many.
pub const most_spares = 3
