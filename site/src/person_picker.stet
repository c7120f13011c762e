// A field for choosing an engraver or an editor.
import text_search
import widgets/combobox { Option, SearchableSelect }
import ../../src/commissions { Candidate }

// Two people can have the same name, so each is shown with their address.
pub view PersonPicker(label: Str, name: HtmlName, people: List<Candidate>) {
  var search = ""
  live options = people
    .map(person => Option { value: person.id, label: "{person.name} ({person.email})" })
    .filter(option => text_search.contains(option.label, @search))

  <div>
    <label>
      {label}
      <SearchableSelect
        placeholder="Type a name or an address"
        name={name}
        options={@options}
        on.search={@search = value}
        required
      />
    </label>
  </div>
}
