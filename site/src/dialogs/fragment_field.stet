// A field for a fragment's number, which suggests those in the register.
import text_search
import widgets/combobox { Combobox }
import ../rules/finds { Fragment }
import ../rules/naming { single_spaced }
import ../rules/parts { describe }
import ../rules/register { Register }
import ../storehouse

const most_suggestions = 30

// The suggestions take up room in the dialog, and don't float, so they can't cover its preview.
// They stay when the focus leaves, or the dialog would shift in the middle of a click. `suggesting`
// is the label of the dialog's one field that has any.
pub view FragmentField(
  label: Str,
  edit number: Text,
  edit suggesting: Text?,
  has_focus: Bool,
  on.entered,
) {
  live is_open = @suggesting == label
  live suggestions = if @is_open { suggest(storehouse.register, @number) } else { [] }

  fn enter(text: Str, is_picked: Bool) {
    @number = text
    @suggesting = if is_picked { none } else { label }
    on.entered()
  }

  <label class="fragment-field">
    {label}
    <Combobox
      aria-label={label}
      text={@number}
      options={@suggestions}
      mode={:always_open}
      no_options=""
      autofocus={has_focus}
      on.input={enter(value, false)}
      on.pick={enter(value.number, true)}
      on.click={@suggesting = label}
      on.keydown={match event.key {
        "ArrowDown" | "ArrowUp" => @suggesting = label
        "Escape" if @is_open => {
          @suggesting = none
          event.prevent_default()
        }
        else => {}
      }}
    >
      view row(it) {
        <span><b>{it.number}</b><small class="muted">" {describe(it.part)}"</small></span>
      }
    </Combobox>
  </label>
}

// Enter picks the first. So that's the fragment with just this number, and then the shortest.
fn suggest(among: Register, typed: Str) -> List<Fragment> {
  named = among.find_fragment(typed)
  wanted = single_spaced(typed)
  var found = among.fragments.values()
    .filter(it => it.id == named or text_search.contains(single_spaced(it.number), wanted))
  found.sort_by(it => (it.id != named, it.number.size))
  found.truncate(most_suggestions)
  found
}
