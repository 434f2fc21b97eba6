// The panel in which the design is described, with a tab for each of its lists.
import icons { Icon }
import widgets/tabs
import ../state/dialogs
import ../state/highlight
import ./board_settings { BoardSettings }
import ./group_list { GroupList }
import ./pair_list { PairList }
import ./part_list { PartList }

table Topic | label: Str {
  parts     | "Parts"
  groups    | "Connections"
  pairs     | "Pairs"
  board     | "Board"
}

pub view DesignPanel() {
  var topic = Topic.parts

  // A row that's taken away never hears the pointer leave it.
  fn show(chosen: Topic) {
    highlight.light_group(none)
    @topic = chosen
  }

  <aside class="panel" aria-label="Design">
    <button on.click={dialogs.open(:list)}><Icon name={icons.list}/>"Edit as list"</button>
    <tabs.Tabs
      id="topics"
      aria-label="Lists"
      items={Topic.all}
      selected={@topic}
      on.select={show(value)}
    >
      view label(tab) { {tab.label} }
    </tabs.Tabs>
    <tabs.Panel id="topics">
      match @topic {
        :parts => <PartList/>
        :groups => <GroupList/>
        :pairs => <PairList/>
        :board => <BoardSettings/>
      }
    </tabs.Panel>
  </aside>
}
