// Chooses a person by name, for a form's `to_id`.
import text_search
import widgets/combobox
import /src/handovers { Colleague }

pub view ColleagueField(label: Str, colleagues: List<Colleague>, suggested_id: Text? = none) {
  var typed = ""

  live everyone = colleagues.map(it => combobox.Option { value: it.id, label: it.name })

  <div class="colleague">
    <combobox.SearchableSelect
      name="to_id"
      aria-label={label}
      placeholder="Start typing their name"
      required
      options={@everyone.filter(it => text_search.contains(it.label, @typed))}
      initial={@everyone.first_where(it => it.value == suggested_id)}
      no_options="Nobody has that name."
      not_an_option="Choose someone from the list."
      on.search={@typed = value}
    />
  </div>
}
