// Large things to tap, in place of radio buttons, checkboxes and selects.
import time { Date }
import /share/slots { Part, Slot }

// A tile round a radio button or a checkbox.
pub view Choice(children: view(), ...input) {<label class="choice"><input .../>children()</label>}

// Chooses a day and a part of it. Nothing before `earliest` is offered.
pub view SlotPicker(label: Str, name: HtmlName, chosen: Slot, earliest: Slot, on.pick: Slot) {
  live day: Date? = slots.day_of(chosen)

  fn pick_day(picked: Date?) {
    new_day = picked else return
    on.pick(slots.slot(new_day, slots.part_of(chosen)))
  }

  <fieldset class="slot-picker">
    <legend>{label}</legend>
    <input
      type="date"
      aria-label="{label} day"
      min="{slots.day_of(earliest)}"
      value={@day}
      on.change={pick_day(value)}
    />
    <div class="parts">
      for part in Part.all {
        slot = slots.slot(slots.day_of(chosen), part)
        <Choice
          type="radio"
          name={name}
          aria-label="{label} {part.name}"
          checked={slot == chosen}
          disabled={slot < earliest}
          on.change={on.pick(slot)}
        >
          <strong>{part.label}</strong>
          <small>"until {part.ends}"</small>
        </Choice>
      }
    </div>
  </fieldset>
}
