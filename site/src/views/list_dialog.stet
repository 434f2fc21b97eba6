// The form in which the whole circuit is edited as text.
import extra/code_view { CodeField, Mark }
import ../rules/changes { changes_between }
import ../rules/list_reader { LineMistake, read_list }
import ../rules/list_writer { write_list }
import ../rules/schematic { Schematic, schematic_of, with_schematic }
import ../state/dialogs
import ../state/project
import ./controls { FormDialog }

const example = """
  part | U1 | chip | 6 | 6 | two edges | VCC GND OUT GND | Timer
  part | R1 R2 | resistor | 4 | 2 | two edges | 2
  group | OUT | U1.OUT R1.2 R2.1
  close | U1 R1 | 20
  """

pub view ListDialog() {
  // The form closes if the design's circuit stops being this one.
  var before = schematic_of(project.design)
  var text = write_list(@before)

  live reading = read_list(@text, @before)
  live marks: List<Mark> = if @reading is :faulty(mistakes) {
    marks_for(mistakes, @text)
  } else {
    []
  }

  fn apply() {
    :sound(listed) = @reading else return
    project.change(design => design = with_schematic(design, listed))
    dialogs.close()
  }

  <FormDialog
    class="list-form"
    title="The circuit as a list"
    accept="Apply"
    can_save={@reading is :sound(_)}
    on.save={apply()}
  >
    <Format/>
    // The field keeps Tab for itself, so Escape is the way out of it, and mustn't lose the text.
    <div on.keydown.escape.prevent={Window.focus("outcome")}>
      <CodeField aria-label="List" autofocus indent="\t" value={edit @text} marks={@marks}/>
    </div>
    <div id="outcome" role="status" tabindex="0" aria-label="What applying would do">
      match @reading {
        :sound(listed) => <Changes before={@before} after={listed}/>
        :faulty(mistakes) => <Mistakes mistakes={mistakes}/>
      }
    </div>
  </FormDialog>
}

fn marks_for(mistakes: [LineMistake], text: Str) -> List<Mark> {
  lines = text.lines()
  Set.of(mistakes.map(it => it.line))
    .map(line => Mark { line, start: 0, end: lines[line - 1].size })
}

view Format() {
  <div class="format">
    <figure><figcaption>"For example"</figcaption><pre tabindex="0">{example}</pre></figure>
    <details>
      <summary>"How to write it"</summary>
      <ul>
        <li>"A bar or a tab separates fields, so rows from a spreadsheet paste in."</li>
        <li>
          "A part has names, a kind, a width and a height in mm, one edge, two edges or four edges, its pins, and any description."
        </li>
        <li>
          "A group has a name and pins. U1.GND is all of U1's pins called GND, and U1.GND#2 is the second."
        </li>
        <li>"A close line has two parts, and their largest gap in mm."</li>
        <li>
          "Put a name that would be misread in quotes, as in \"LED 1\".K, and double any quote inside it."
        </li>
        <li>"Escape leaves the text, and a second Escape cancels."</li>
      </ul>
    </details>
  </div>
}

view Changes(before: Schematic, after: Schematic) {
  live changes = changes_between(before, after)

  if @changes.is_empty() { <p class="muted">"This list changes nothing."</p> }
  for change in @changes {
    <p class.warning={change.verb == :removes}>{change.sentence}</p>
  }
}

view Mistakes(mistakes: [LineMistake]) {
  for i, mistake in mistakes key i {
    <p class="bad"><strong>"Line {mistake.line}:"</strong> " {mistake.message}"</p>
  }
}
