// What's drawn, which for a moment lags the design, so that the eye can follow a part that jumps.
import ../rules/pose { Pose }
import ./project

const glide_milliseconds = 220.0

var origins: List<Pose> = []
var percent = 100

pub live poses = blend(@origins, project.design.poses, @percent)
pub live threads = if @percent == 100 { project.threads } else { project.circuit.threads(@poses) }

fn blend(from: [Pose], to: [Pose], share: Int) -> List<Pose> {
  if from.size != to.size { return to }
  List.filled_by(to.size, i => {
    x = from[i].x + (to[i].x - from[i].x) * share / 100
    y = from[i].y + (to[i].y - from[i].y) * share / 100
    Pose { ..to[i], x, y }
  })
}

// Call this just before the change.
pub action glide() {
  restart if running

  @origins = copy @poses
  @percent = 0
  start = await Window.next_frame()
  while @percent < 100 {
    now = await Window.next_frame()
    left = max(0.0, 1.0 - (now - start) / glide_milliseconds)
    @percent = (100.0 - 100.0 * left * left).to_int_clamped(0, 100)
  }
}
