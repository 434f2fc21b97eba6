import icons { Icon }
import uploads
import widgets/menus
import ../rules/examples
import ../state/commands
import ../state/dialogs
import ../state/files
import ../state/project
import ./controls { Tool }

pub view TopBar() {
  <header class="top-bar">
    <h1><Icon name={icons.circuit_board}/><span class="wide-only">"Part Placer"</span></h1>
    <span class="board-name">{project.design.board.name}</span>
    <Tool label="Undo" disabled={not project.can_undo} on.click={commands.run(:undo)}>
      <Icon name={icons.undo_2}/>
    </Tool>
    <Tool label="Redo" disabled={not project.can_redo} on.click={commands.run(:redo)}>
      <Icon name={icons.redo_2}/>
    </Tool>
    <FileTools/>
    <Tool label="Help" on.click={dialogs.open(:help)}><Icon name={icons.info}/></Tool>
    <button on.click={dialogs.open(:positions)}><Icon name={icons.download}/>"Export"</button>
  </header>
}

view FileTools() {
  <menus.Menu class="ghost icon" aria-label="New" data-tip="New">
    view label() { <Icon name={icons.file_plus}/> }
    <menus.MenuItem on.click={files.offer_design(examples.empty_board())}>
      "Empty board"
    </menus.MenuItem>
    <menus.MenuItem on.click={files.offer_design(examples.weather_badge())}>
      "Example: a weather badge"
    </menus.MenuItem>
  </menus.Menu>
  <uploads.FileButton
    class="ghost icon"
    aria-label="Open design"
    data-tip="Open design"
    accept=".json"
    multiple={false}
    on.files={for file in value { files.open_design(file) }}
  >
    <Icon name={icons.folder_open}/>
  </uploads.FileButton>
  <Tool label="Save design" on.click={files.download_design()}><Icon name={icons.save}/></Tool>
}
