// What's drawn, which for a moment lags the design, so that the eye can follow a part that jumps.
import ../rules/pose { Pose }
import ./project

const glide_milliseconds = 220.0

var origins: List<Pose> = []
var origin_names: List<Text> = []
var percent = 100

live names = project.parts.map(part => part.name)

// An Undo can put other parts at the same places in the list, and then nothing glides.
pub live poses = if @names == @origin_names {
  blend(@origins, project.design.poses, @percent)
} else {
  project.design.poses
}

pub live threads = if @percent == 100 { project.threads } else { project.circuit.threads(@poses) }

fn blend(from: [Pose], to: [Pose], share: Int) -> List<Pose> {
  List.filled_by(to.size, i => {
    x = from[i].x + (to[i].x - from[i].x) * share / 100
    y = from[i].y + (to[i].y - from[i].y) * share / 100
    Pose { ..to[i], x, y }
  })
}

// Call this just before the change.
pub action glide() {
  restart if running

  @origins = copy @poses
  @origin_names = copy @names
  @percent = 0
  start = await Window.next_frame()
  while @percent < 100 {
    now = await Window.next_frame()
    left = max(0.0, 1.0 - (now - start) / glide_milliseconds)
    @percent = (100.0 - 100.0 * left * left).to_int_clamped(0, 100)
  }
}
