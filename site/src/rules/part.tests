fn pad_centers(layout: PinLayout, pin_count: Size) -> List<(Int, Int)> {
  pins = List.filled(pin_count, Pin { name: "" })
  part = Part { name: "U1", kind: :chip, width: 400, height: 400, layout, pins }
  List.filled_by(pin_count, pin => (part.pad(pin).center.x, part.pad(pin).center.y))
}

test "pins are numbered counterclockwise" {
  expect pad_centers(:one_edge, 2) == [(-100, -150), (100, -150)]
  expect pad_centers(:two_edges, 2) == [(-150, 0), (150, 0)]
  expect pad_centers(:two_edges, 3) == [(-150, 100), (-150, -100), (150, -100)]
  expect pad_centers(:four_edges, 8) == [
    (-150, 50), (-150, -50), (-50, -150), (50, -150), (150, -50), (150, 50), (50, 150), (-50, 150),
  ]
}

test "every pin is inside its part's outline, however the part is placed" (part: Part, pose: Pose) {
  for pin in 0..part.pins.size {
    dot = Area { center: pose.place(part.pad(pin).center), width: 0, height: 0 }
    expect part.area(pose).overlaps(dot)
  }
}
