// The parts that must stay close together.
import icons { Icon }
import ../rules/arrangement { gap_of }
import ../rules/design { ClosePair }
import ../rules/limits { lengths }
import ../rules/millimeters { Millimeters }
import ../state/dialogs
import ../state/project
import ./controls { FormDialog, Tool }

// For any other, the field says "This isn't valid.", and the form can't be saved.
type TypedGap = Millimeters where lengths.allows(it.units)

pub view PairList() {
  live pairs = project.design.close_pairs

  <section>
    <header>
      <h2>{@pairs.size.with_noun("close pair")}</h2>
      <button disabled={project.parts.size < 2} on.click={dialogs.open(:pair(none))}>
        <Icon name={icons.plus}/>"Keep close"
      </button>
    </header>
    <p class="muted">
      "Some parts must stay together, such as a chip and its crystal. Gaps are measured from edge to edge."
    </p>
    <ul class="rows" tabindex="-1">
      for i, pair in @pairs key i {
        names = "{project.parts[pair.first].name} and {project.parts[pair.second].name}"
        gap = gap_of(project.design, project.design.poses, pair)
        <li>
          <div class="item">
            <span class="words">
              <strong>{names}</strong>
              <small class={if gap > pair.max_gap { "bad" } else { "good" }}>
                "{millimeters.exact(gap)} mm apart, of {millimeters.exact(pair.max_gap)} allowed"
              </small>
            </span>
          </div>
          <Tool label="Edit {names}" on.click={dialogs.open(:pair(i))}>
            <Icon name={icons.pencil}/>
          </Tool>
          <Tool
            label="Release {names}"
            on.click={project.change(design => { _ = design.close_pairs.remove(i) })}
          >
            <Icon name={icons.x}/>
          </Tool>
        </li>
      }
    </ul>
  </section>
}

// With no `index`, it adds a pair.
pub view PairDialog(index: Size?) {
  var original = if index is some(pair) {
    project.design.close_pairs[pair]
  } else {
    ClosePair { first: 0, second: 1, max_gap: 300 }
  }

  var first: Int = @original.first
  var second: Int = @original.second
  var gap: TypedGap? = TypedGap.of(Millimeters.units(@original.max_gap))

  fn save() {
    (one, other, max_gap) = (copy @first, copy @second, @gap?.units else return)
    if one == other { return }
    project.change(design => design.keep_close(one, other, max_gap))
    dialogs.close()
  }

  <FormDialog
    title="Keep two parts close"
    mistake={if @first == @second { "Choose two different parts." } else { "" }}
    on.save={save()}
  >
    <div class="field-pair">
      <PartChoice label="This part" is_fixed={index is not none} chosen={edit @first}/>
      <PartChoice label="Stays near" is_fixed={index is not none} chosen={edit @second}/>
    </div>
    <label>"Largest gap (mm)" <input required inputmode="decimal" value={edit @gap}/></label>
  </FormDialog>
}

view PartChoice(label: Str, is_fixed: Bool, edit chosen: Int) {
  <label>
    {label}
    <select disabled={is_fixed} value={edit @chosen}>
      for i, part in project.parts key part.name { <option value="{i}">{part.name}</option> }
    </select>
  </label>
}
