// The question before another design takes the open one's place.
import widgets/dialog
import ../state/files
import ../state/project

pub view ReplaceDialog() {
  next = files.offered else return

  <dialog.AlertDialog
    aria-labelledby="replace-title"
    aria-describedby="replace-detail"
    on.close={files.decline_offer()}
  >
    <h2 id="replace-title">"Open “{next.board.name}”?"</h2>
    <p id="replace-detail">
      "It takes the place of the board that's open. Undo can bring that back, but it reaches back only {project.undo_steps} steps, and only until you leave the page or another tab changes the board."
    </p>
    <div><button on.click={files.download_design()}>"Download the open board"</button></div>
    <footer>
      <button autofocus on.click={files.decline_offer()}>"Cancel"</button>
      <button class="primary" on.click={files.accept_offer()}>"Replace"</button>
    </footer>
  </dialog.AlertDialog>
}
