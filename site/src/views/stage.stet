// The middle of the page: the board, and the figures that say how easy it would be to wire.
import extra/zoomable { Zoomable }
import ../rules/millimeters
import ../rules/wiring { crossing_cost, via_cost }
import ../state/hand
import ../state/project
import ./drawing { Drawing }
import ./selection_bar { SelectionBar }
import ./shading { ShadingKey }

pub view Stage() {
  <section class="stage" aria-label="Arrangement">
    <Figures/>
    <div class="frame">
      <Zoomable label="Board view" fills={true} wheel_zooms={true}>
        <div class="centered"><Drawing/></div>
      </Zoomable>
    </div>
    <div class="switches"><PartnersSwitch/><ShadingKey/></div>
    <SelectionBar/>
  </section>
}

view PartnersSwitch() {
  <label>
    <input
      type="checkbox"
      role="switch"
      checked={hand.brings_partners}
      on.change={hand.toggle_partners()}
    />
    "Bring partners"
  </label>
}

view Figures() {
  <dl class="figures">
    <div
      class="main"
      tabindex="0"
      data-tip="The threads' length, plus {millimeters.exact(crossing_cost)} for each crossing and {millimeters.exact(via_cost)} for each via. Lower is easier."
    >
      <dt>"Wiring effort"</dt>
      <dd>{millimeters.rounded(project.effort.total())}</dd>
    </div>
    <div><dt>"Threads"</dt><dd>"{millimeters.rounded(project.effort.length)} mm"</dd></div>
    <div><dt>"Crossings"</dt><dd>"{project.effort.crossings}"</dd></div>
    <div><dt>"Vias"</dt><dd>"{project.effort.vias}"</dd></div>
    <div><dt>"Busy squares"</dt><dd>"{project.congestion.size}"</dd></div>
  </dl>
}
