// A form for finding several things by their labels, and adding them all with one press.
import text_search
import widgets/combobox { MultiSelect, Option }

// `options` is none until they've come. `on.add` gets the values of those that were chosen, which
// stay chosen if it fails.
pub view SearchAndAdd(
  label: Str,
  placeholder: Str,
  options: List<Option>?,
  no_options: Str,
  button: Str,
  on.add: List<Text>,
) {
  var chosen = List<Option>()
  var search = ""
  live matches = options.map(all => all.filter(it => text_search.contains(it.label, @search)))

  <form
    class="search-and-add"
    on.submit={
      await on.add(@chosen.map(option => option.value))
      @chosen = []
    }
  >
    <MultiSelect
      aria-label={label}
      placeholder={placeholder}
      chosen={@chosen}
      options={@matches}
      no_options={no_options}
      on.search={@search = value}
      on.change={@chosen = value}
    />
    <button disabled={@chosen.is_empty()}>{button}</button>
  </form>
}
