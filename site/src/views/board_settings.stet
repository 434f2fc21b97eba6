// The board's name, its outline and its screws.
import icons { Icon }
import ../rules/board { Board, Screw }
import ../rules/limits { board_sizes, clear_sizes, up_to }
import ../state/project
import ./controls { LengthField, Tool }

fn change_board(make_change: fn(edit Board)) {
  project.change(design => make_change(edit design.board))
}

fn add_screw() {
  change_board(it => it.screws.push(Screw { x: it.width / 2, y: it.height / 2 }))
}

pub view BoardSettings() {
  live board = project.design.board

  <section>
    <label>
      "Board name" <input value={@board.name} on.change={change_board(it => it.name = copy value)}/>
    </label>
    <div class="field-pair">
      <label>
        "Width (mm)"
        <LengthField
          label="Width"
          length={@board.width}
          limits={board_sizes}
          on.enter={change_board(it => it.resize(value, copy it.height))}
        />
      </label>
      <label>
        "Height (mm)"
        <LengthField
          label="Height"
          length={@board.height}
          limits={board_sizes}
          on.enter={change_board(it => it.resize(copy it.width, value))}
        />
      </label>
    </div>
    <header>
      <h2>{@board.screws.size.with_noun("screw")}</h2>
      <button on.click={add_screw()}><Icon name={icons.plus}/>"Add screw"</button>
    </header>
    <p class="muted">
      "Each keeps a circle clear, on both sides. You can drag them on the board too."
    </p>
    for i, screw in @board.screws key i { <ScrewFields index={i} screw={screw}/> }
  </section>
}

view ScrewFields(index: Size, screw: Screw) {
  live board = project.design.board
  live name = "Screw {index + 1}"

  <div class="screw-fields">
    <label>
      "X"
      <LengthField
        label="{@name} X"
        length={screw.x}
        limits={up_to(@board.width)}
        on.enter={change_board(it => it.screws[index].x = value)}
      />
    </label>
    <label>
      "Y"
      <LengthField
        label="{@name} Y"
        length={screw.y}
        limits={up_to(@board.height)}
        on.enter={change_board(it => it.screws[index].y = value)}
      />
    </label>
    <label>
      "Diameter"
      <LengthField
        label="{@name} diameter"
        length={screw.clear_diameter}
        limits={clear_sizes}
        on.enter={change_board(it => it.screws[index].clear_diameter = value)}
      />
    </label>
    <Tool
      label="Remove screw {index + 1}"
      on.click={change_board(it => { _ = it.screws.remove(index) })}
    >
      <Icon name={icons.x}/>
    </Tool>
  </div>
}
