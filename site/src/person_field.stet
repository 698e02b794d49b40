// A form's field for choosing a person, by their name or their address.
import text_search
import widgets/combobox { Option, SearchableSelect }
import ../../src/people { Person }
import ./directory { name_and_email }

pub view PersonField(label: Str, name: HtmlName, people: [Person]) {
  var search = ""
  live options = people
    .map(person => Option { value: person.id, label: name_and_email(person) })
    .filter(option => text_search.contains(option.label, @search))

  <div>
    <label>
      {label}
      <SearchableSelect
        name={name}
        options={@options}
        mode={:auto_highlight}
        required
        on.search={@search = value}
      />
    </label>
  </div>
}
