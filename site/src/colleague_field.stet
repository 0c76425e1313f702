// Chooses a person by name, for a form's `to_id`.
import text_search
import widgets/combobox
import /src/handovers { Colleague }

// `named` is whoever's name is filled in, as they were called then. Only the user changes it.
pub view ColleagueField(label: Str, colleagues: List<Colleague>, edit named: Colleague?) {
  var typed = ""
  var initial = @named.map(as_option)  // The field would follow a live value.

  // The field goes by its words, which have to stand for the same person after a renaming.
  live everyone: List<Colleague> = if @named is some(kept) and not colleagues.has(kept) {
    [kept] + colleagues.filter(it => it.name != kept.name)
  } else {
    colleagues
  }

  <div class="colleague">
    <combobox.SearchableSelect
      name="to_id"
      aria-label={label}
      placeholder="Start typing their name"
      required
      options={@everyone.filter(it => text_search.contains(it.name, @typed)).map(as_option)}
      initial={@initial}
      no_options="Nobody has that name."
      not_an_option="Choose someone from the list."
      on.search={@typed = value}
      on.change={@named = @everyone.first_where(it => it.name == value)}
    />
  </div>
}

fn as_option(colleague: Colleague) -> combobox.Option {
  combobox.Option { value: colleague.id, label: colleague.name }
}
