// Congestion, as a glow that goes from amber to red. It's blurred so that the squares don't show.
import ../rules/congestion { square_size }
import ../rules/millimeters
import ../state/project

const reddest_count = 6

var is_shown = true

pub view Shading() {
  live size = square_size(project.design.board)

  if @is_shown {
    <filter id="soften" x="-100%" y="-100%" width="300%" height="300%">
      <feGaussianBlur stdDeviation={@size * 2 / 5}/>
    </filter>
    <g class="shading" filter="url(#soften)">
      for square in project.congestion key "{square.x} {square.y}" {
        <rect
          class="heat-{min(square.groups, reddest_count)}"
          x={square.x}
          y={square.y}
          width={@size}
          height={@size}
        />
      }
    </g>
  }
}

pub view ShadingKey() {
  <div class="key">
    <label><input type="checkbox" role="switch" checked={edit @is_shown}/>"Shade congestion"</label>
    <span class="scale">
      for count in 2..=reddest_count {
        <span class="swatch heat-{count}">
          "{count}" if count == reddest_count { "+" }
        </span>
      }
    </span>
    <span class="muted">
      "groups in a {millimeters.exact(square_size(project.design.board))} mm square"
    </span>
  </div>
}
