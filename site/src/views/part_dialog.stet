// The form that adds a part or changes one, with a picture that follows what's typed.
import ../rules/landing { add_new_part }
import ../rules/limits { part_sizes }
import ../rules/millimeters { Millimeters }
import ../rules/names { read_name, unused_name }
import ../rules/part { Kind, Part, Pin, PinLayout, longest_part_name }
import ../rules/pose { Pose }
import ../rules/rewiring { Rewiring, rewiring_between }
import ../rules/typed_pins { read_pins, write_pins }
import ../state/dialogs
import ../state/hand
import ../state/project
import ./controls { FormDialog }
import ./footprint { Footprint }

// For any other, the field says "This isn't valid.", and the form can't be saved.
type TypedSize = Millimeters where part_sizes.allows(it.units)

const new_part = Part {
  name: "",
  kind: :chip,
  width: 600,
  height: 600,
  layout: :two_edges,
  pins: [],
}

// With no `index`, it adds a part.
pub view PartDialog(index: Size?) {
  var original = if index is some(part) { project.parts[part] } else { new_part }
  var name = @original.name
  var description = @original.description
  var kind = @original.kind
  var layout = @original.layout
  var width: TypedSize? = TypedSize.of(Millimeters.units(@original.width))
  var height: TypedSize? = TypedSize.of(Millimeters.units(@original.height))
  var typed_pins = if index is none { "8" } else { write_pins(@original.pins) }
  var mistake = ""

  live taken = project.parts.map(part => part.name).filter(other => other != @original.name)
  live usual_name = unused_name(@kind.prefix, @taken)
  live pins: List<Pin> = read_pins(@typed_pins, @original.pins) catch _ { [] }
  live rewiring = rewiring_between(@original.pins, read_pins(@typed_pins, @original.pins)) catch _ {
    Rewiring {}
  }

  live sketch = Part {
    ..@original,
    description: @description.trim(),
    kind: @kind,
    layout: @layout,
    width: @width?.units else @original.width,
    height: @height?.units else @original.height,
    pins: @pins,
  }

  fn save() {
    chosen_name = read_name(if @name.is_blank() { @usual_name } else { @name }, @taken)
    part = Part { ..@sketch, name: chosen_name, pins: read_pins(@typed_pins, @original.pins) }
    project.change(design => match index {
      // allow(slow-guard): This runs once for each edit.
      some(existing) => design.parts[existing] = part
      none => add_new_part(edit design, part)
    })

    hand.select(part.name)
    dialogs.close()
  }

  <FormDialog
    title={if index is none { "New part" } else { "Change {@original.name}" }}
    mistake={@mistake}
    on.save={save() catch e { @mistake = e.message }}
  >
    <Sketch part={@sketch}/>
    <div class="field-pair">
      <label>
        "Name"
        <input
          autofocus
          maxlength={longest_part_name}
          placeholder={@usual_name}
          value={edit @name}
        />
      </label>
      <label>"Description" <input value={edit @description}/></label>
      <label>"Width (mm)" <input required inputmode="decimal" value={edit @width}/></label>
      <label>"Height (mm)" <input required inputmode="decimal" value={edit @height}/></label>
      <label>
        "Kind"
        <select value={edit @kind}>
          for choice in Kind.all { <option value={choice.name}>{choice.label}</option> }
        </select>
      </label>
      <label>
        "Pin layout"
        <select value={edit @layout}>
          for choice in PinLayout.all { <option value={choice.name}>{choice.label}</option> }
        </select>
      </label>
    </div>
    <label>
      "Pins"
      <input aria-label="Pins" value={edit @typed_pins}/>
      <small>
        "A count such as 8, or names such as VCC GND OUT. They go counterclockwise from the square pad."
      </small>
    </label>
    <RewiringWarning rewiring={@rewiring}/>
  </FormDialog>
}

view RewiringWarning(rewiring: Rewiring) {
  (moved, lost) = (rewiring.moved, rewiring.lost)

  if not moved.is_empty() {
    <p class="alert warning" role="status">
      "This moves {each_once(moved.sorted())} to {if moved.size == 1 { "another pad" } else { "other pads" }}."
    </p>
  }

  if not lost.is_empty() {
    <p class="alert warning" role="status">
      "This disconnects {if lost.size == 1 { "a pin" } else { "pins" }} from {each_once(lost)}."
    </p>
  }
}

fn each_once(groups: [Text]) -> Text { Set.of(groups).map(group => group).join(", ") }

view Sketch(part: Part) {
  <svg
    class="sketch"
    role="img"
    aria-label="The part's shape"
    viewBox="{-part.width * 3 / 5} {-part.height * 3 / 5} {part.width * 6 / 5} {part.height * 6 / 5}"
  >
    <g transform="scale(1 -1)"><Footprint part={part} pose={Pose { x: 0, y: 0 }}/></g>
  </svg>
}
