import widgets/dialog
import widgets/shortcuts
import ../state/commands
import ../state/dialogs

pub view Help() {
  <dialog.Dialog aria-label="How it works" on.close={dialogs.close()}>
    // Otherwise Close would get the focus, and a short window would open scrolled down to it.
    <h2 tabindex="-1" autofocus>"How it works"</h2>
    <p>
      "Each group of connected pins is joined by its shortest tree of threads. The shorter they are, and the less they cross, the easier the board will be to wire."
    </p>
    <p>
      "Parts on the bottom are blue, and are seen through the board. Threads between them are dotted, and one that changes sides by a via is dashed."
    </p>
    <p>
      "Suggestions never move a pinned part, overlap parts on the same side, or enter the circle round a screw."
    </p>
    <p>
      "While Bring partners is on, a part that you move or turn takes along those that close pairs link to it, which are marked in gold. B switches it. A pinned part stays put, and so do those that are linked only through it."
    </p>
    <shortcuts.Sheet commands={commands.all}/>
    <footer><button on.click={dialogs.close()}>"Close"</button></footer>
  </dialog.Dialog>
}
