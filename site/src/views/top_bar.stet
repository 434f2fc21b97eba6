import icons { Icon }
import ../state/commands
import ../state/dialogs
import ../state/project
import ./controls { Tool }

pub view TopBar() {
  <header class="top-bar">
    <h1><Icon name={icons.circuit_board}/><span class="wide-only">"Part Placer"</span></h1>
    <span class="board-name">{project.design.board.name}</span>
    <Tool label="Undo" disabled={not project.can_undo} on.click={commands.run(:undo)}>
      <Icon name={icons.undo_2}/>
    </Tool>
    <Tool label="Redo" disabled={not project.can_redo} on.click={commands.run(:redo)}>
      <Icon name={icons.redo_2}/>
    </Tool>
    <Tool label="Help" on.click={dialogs.open(:help)}><Icon name={icons.info}/></Tool>
  </header>
}
