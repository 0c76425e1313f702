// One item's bookings for seven days, drawn as bars and then listed in words.
import /share/slots { Slot, Span }
import /share/wording
import /src/catalog { Stretch }

// The seven days that begin `weeks_ahead` weeks from today.
pub fn week_from(now: Slot, weeks_ahead: Int) -> Span {
  first = slots.slot(slots.day_of(now), :morning) + 21 * weeks_ahead
  Span { first, last: first + 20 }
}

pub view WeekStrip(stretches: List<Stretch>, week: Span, now: Slot) {
  live shown = stretches.filter(it => it.span.overlaps(week))

  <div class="week">
    // The grid has a column for each slot.
    <div class="strip" aria-hidden="true">
      for offset in 0..7 {
        day = slots.day_of(week.first + 3 * offset)
        <span
          class="day"
          class.today={day == slots.day_of(now)}
          style.grid-column="{3 * offset + 1} / span 3"
        >
          <span>{wording.weekday(day)}</span><span>"{day.day}"</span>
        </span>
      }
      for stretch in @shown {
        from = max(stretch.span.first, week.first) - week.first
        to = min(stretch.span.last, week.last) - week.first
        <span class="bar" class.mine={stretch.is_mine} style.grid-column="{from + 1} / {to + 2}">
          {initial(stretch.who)}
        </span>
      }
    </div>
    <ul class="who">
      for stretch in @shown {
        <li>
          <strong>
            if stretch.is_mine { "You" } else { {stretch.who} }
          </strong>
          ", {wording.span(stretch.span, now)}"
        </li>
      }
      if @shown.is_empty() {
        <li class="muted">"Nobody has booked it for these days."</li>
      }
    </ul>
  </div>
}

fn initial(name: Str) -> Text {
  for letter in name.trim().chars { return "{letter}" }
  ""
}
