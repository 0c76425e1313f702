// A line in the logbook. It keeps the names as they were at the time.
pub data Entry { at: Moment, who: Text, thing: Text, action: Text }
