import icons { Icon }
import extra/data_table { Query, column }
import widgets/dialog
import ../rules/placements { placements_of }
import ../state/dialogs
import ../state/files
import ../state/project

pub view ExportDialog() {
  live columns = [
    column("name", "Part"),
    column("description", "Description", cell_class: "wrap"),
    column("x", "X (mm)"),
    column("y", "Y (mm)"),
    column("rotation", "Rotation"),
    column("side", "Side"),
  ]

  // All the rows are on one page. As one long list, the table would give its columns equal widths
  // and its rows one line each.
  var sort = ""
  live query = Query { sort: @sort, page_size: max(1, project.parts.size) }
  live table = data_table.table(
    placements_of(project.design),
    row => row.name,
    @columns,
    @query,
    on.query: @sort = value.sort,
  )

  <dialog.Dialog class="export" aria-label="Positions and sides" on.close={dialogs.close()}>
    <h2>"Positions and sides"</h2>
    <p class="muted">
      "Each part's center, from the board's bottom left corner, as seen from above. Rotation is counterclockwise, and a part on the bottom is mirrored left to right first."
    </p>
    if not project.problems.is_empty() {
      <p class="alert warning">
        "This arrangement still has {project.problems.size.with_noun("problem")}."
      </p>
    }
    <data_table.Table
      table={@table}
      label="Positions"
      empty="There are no parts yet."
      style.max-height="50vh"
    />
    <footer>
      <button on.click={dialogs.close()}>"Close"</button>
      <button class="primary" autofocus on.click={files.download_positions()}>
        <Icon name={icons.download}/>"Download CSV"
      </button>
    </footer>
  </dialog.Dialog>
}
