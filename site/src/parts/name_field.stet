import text_search
import widgets/combobox

// A text field that suggests the names that are already in use.
pub view NameField(label: Str, known: [Text], edit text: Text) {
  live matches = known.filter(name => name != @text and text_search.contains(name, @text))

  <div>
    <combobox.Combobox
      aria-label={label}
      placeholder="Type or choose"
      style.width="100%"
      maxlength="60"
      text={@text}
      options={@matches}
      no_options=""
      on.input={@text = value}
      on.pick={@text = value}
    >
      view row(name) { {name} }
    </combobox.Combobox>
  </div>
}
