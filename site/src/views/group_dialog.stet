// The form that says which pins connect.
import text_search
import widgets/combobox { MultiSelect, Option }
import ../rules/groups { Group, PinRef, all_pins, regrouped }
import ../rules/mistake { Mistake }
import ../rules/names { read_name, unused_name }
import ../state/dialogs
import ../state/project
import ./controls { FormDialog }

fn key_of(ref: PinRef) -> Text { "{ref.part}.{ref.pin}" }

fn option_for(ref: PinRef, edited_group: Text?) -> Option {
  var label = ref.label(project.parts)
  if ref.group(project.parts) is some(other) and other != edited_group {
    label += " (leaves {other})"
  }

  Option { value: key_of(ref), label }
}

// With no `index`, it adds a group.
pub view GroupDialog(index: Size?) {
  var original: Group? = if index is some(group) { project.circuit.groups[group] } else { none }
  var name = @original?.name else ""
  var chosen = (@original?.pins else []).map(ref => option_for(ref, @original?.name))
  var query = ""
  var mistake = ""

  live taken =
    project.circuit.groups.map(group => group.name).filter(other => other != @original?.name)
  live usual_name = unused_name("NET", @taken)
  live free_pins_first =
    all_pins(project.parts).sorted_by(ref => ref.group(project.parts) is not none)
  live matches =
    @free_pins_first.filter(ref => text_search.contains(ref.label(project.parts), @query))

  fn save() {
    new_name = read_name(if @name.is_blank() { @usual_name } else { @name }, @taken)
    members = @free_pins_first.filter(ref => @chosen.any(option => option.value == key_of(ref)))
    if members.size < 2 { fail Mistake { message: "Choose at least two pins." } }
    parts = regrouped(project.parts, @original?.name, new_name, members)
    project.change(design => design.set_parts(parts))
    dialogs.close()
  }

  <FormDialog
    title={if @original is some(group) { "Change {group.name}" } else { "New group of pins" }}
    mistake={@mistake}
    on.save={save() catch e { @mistake = e.message }}
  >
    <label>"Name" <input autofocus placeholder={@usual_name} value={edit @name}/></label>
    <label for="members">"Pins that connect"</label>
    <MultiSelect
      id="members"
      placeholder="Type a part or a pin"
      no_options="No pin has that name."
      chosen={@chosen}
      options={@matches.map(ref => option_for(ref, @original?.name))}
      on.search={@query = value}
      on.change={@chosen = value}
    />
  </FormDialog>
}
