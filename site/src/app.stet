import widgets/shortcuts
import widgets/toasts
import widgets/tooltips
import ./state/commands
import ./state/dialogs
import ./state/files
import ./state/project
import ./views/advice { Problems, Suggestions }
import ./views/comparison { Comparison }
import ./views/design_panel { DesignPanel }
import ./views/export_dialog { ExportDialog }
import ./views/group_dialog { GroupDialog }
import ./views/help { Help }
import ./views/list_dialog { ListDialog }
import ./views/pair_dialog { PairDialog }
import ./views/part_dialog { PartDialog }
import ./views/replace_dialog { ReplaceDialog }
import ./views/stage { Stage }
import ./views/top_bar { TopBar }

view Page() {
  var listener = shortcuts.Listener()

  <div
    class="app dark"
    on.keydown={if @listener.press(event, commands.available) is some(id) { commands.run(id) }}
  >
    <TopBar/>
    if project.is_unreadable { <UnreadableNotice/> }
    <main on.drop={if event.files.first() is some(file) { files.open_design(file) }}>
      <DesignPanel/>
      <Stage/>
      <aside class="panel" aria-label="Advice">
        <Suggestions/>
        <Problems/>
        <Comparison/>
      </aside>
    </main>
    <OpenDialog/>
    <ReplaceDialog/>
    <toasts.ToastList/>
    <tooltips.Tooltips/>
  </div>
}

view UnreadableNotice() {
  <p class="alert warning" role="alert">
    "The board that was saved in this browser can't be read, so this is the example. Your next edit takes its place. "
    <button on.click={files.download_unreadable()}>"Download it"</button>
  </p>
}

view OpenDialog() {
  shown = dialogs.shown else return

  match shown {
    :help => <Help/>
    :positions => <ExportDialog/>
    :list => <ListDialog/>
    :part(index) => <PartDialog index={index}/>
    :group(index) => <GroupDialog index={index}/>
    :pair(index) => <PairDialog index={index}/>
  }
}
