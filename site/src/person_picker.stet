// A field for choosing an engraver or an editor.
import text_search
import widgets/combobox { Combobox }
import ../../src/commissions { Candidate }
import ./identity { Identity }

// The person who is chosen is the one whose address is in the field. That may be too long to read
// there, so they're also shown under it.
pub view PersonPicker(label: Str, name: HtmlName, people: List<Candidate>) {
  var typed = ""
  live search = Text(@typed.trim())

  // Unicode's folding would take a stranger's roſa@example.com for rosa@example.com.
  live chosen = people.first_where(person => person.email.equals_no_case_ascii(@search))
  live options = people
    .filter(
      person => text_search.contains(person.email, @search)
        or text_search.contains(person.name, @search)
    )
    .sorted_by(person => person.id != @chosen?.id)

  <div>
    <label>
      {label}
      <Combobox
        placeholder="Type a name or an address"
        option_class="person-option"
        name={name}
        form-value={@chosen?.id else ""}
        form-problem={if @chosen is none { "Choose one of the options." }}
        text={@typed}
        options={@options}
        on.input={@typed = value}
        on.pick={@typed = value.email}
        required
      >
        view row(person) { <Identity address={person.email} name={person.name}/> }
      </Combobox>
    </label>
    if @chosen is some(person) {
      <div class="chosen"><Identity address={person.email} name={person.name}/></div>
    }
  </div>
}
