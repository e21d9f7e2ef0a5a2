// Choosing an orchestra by typing part of its name.
import editing { Draft }
import text_search
import widgets/combobox { Option, SearchableSelect, SelectField }
import ../../src/orchestras { ListedOrchestra }

const no_match = "No orchestra has that name."

fn matching(customers: List<ListedOrchestra>?, typed: Str) -> List<Option>? {
  found = (try customers).filter(it => text_search.contains(it.details.name, typed))
  found.map(it => Option { value: it.id, label: it.details.name })
}

// A form's field that's named `orchestra`.
pub view OrchestraSelect(initial: Option? = none, is_required: Bool = false) {
  live customers = Server.orchestras.list()
  var typed = ""

  <div>
    <label>
      "Orchestra"
      <SearchableSelect
        name="orchestra"
        options={matching(@customers, @typed)}
        initial={initial}
        no_options={no_match}
        required={is_required}
        on.search={@typed = value}
      />
    </label>
  </div>
}

// The same for a part of a draft.
pub view OrchestraField(edit orchestra: Draft<Text?>) {
  live customers = Server.orchestras.list()
  var typed = ""

  <div>
    <label>
      "Orchestra"
      <SelectField
        value={edit @orchestra}
        options={matching(@customers, @typed)}
        no_options={no_match}
        required
        on.search={@typed = value}
      />
    </label>
  </div>
}
