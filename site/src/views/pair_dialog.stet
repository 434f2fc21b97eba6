// The form that keeps two parts close, or changes their largest gap.
import ../rules/design { ClosePair }
import ../rules/limits { lengths }
import ../rules/millimeters { Millimeters }
import ../state/dialogs
import ../state/project
import ./controls { FormDialog }

// For any other, the field says "This isn't valid.", and the form can't be saved.
type TypedGap = Millimeters where lengths.allows(it.units)

// With no `index`, it adds a pair.
pub view PairDialog(index: Size?) {
  var original = if index is some(pair) {
    project.design.close_pairs[pair]
  } else {
    ClosePair { first: 0, second: 1, max_gap: 300 }
  }

  var first: Int = @original.first
  var second: Int = @original.second
  var gap: TypedGap? = TypedGap.of(Millimeters.units(@original.max_gap))

  fn save() {
    (one, other, max_gap) = (copy @first, copy @second, @gap?.units else return)
    if one == other { return }
    project.change(design => design.keep_close(one, other, max_gap))
    dialogs.close()
  }

  <FormDialog
    title="Keep two parts close"
    mistake={if @first == @second { "Choose two different parts." } else { "" }}
    on.save={save()}
  >
    <div class="field-pair">
      <PartChoice label="This part" is_fixed={index is not none} chosen={edit @first}/>
      <PartChoice label="Stays near" is_fixed={index is not none} chosen={edit @second}/>
    </div>
    <label>"Largest gap (mm)" <input required inputmode="decimal" value={edit @gap}/></label>
  </FormDialog>
}

view PartChoice(label: Str, is_fixed: Bool, edit chosen: Int) {
  <label>
    {label}
    <select disabled={is_fixed} value={edit @chosen}>
      for i, part in project.parts key part.name { <option value="{i}">{part.name}</option> }
    </select>
  </label>
}
