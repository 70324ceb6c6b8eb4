// The clock that the map's animations share. Its times are in seconds.
pub data Frame { time: F64 = 0.0, elapsed: F64 = 0.0 }

pub fn next_frame(previous: Frame) -> Frame {
  before = previous.time
  time = await Window.next_frame() / 1000.0

  // For someone who asks for less motion, the clock stands still and every move ends at once.
  if Window.matches_media("(prefers-reduced-motion: reduce)") { return Frame { elapsed: 60.0 } }
  Frame { time, elapsed: time - before }
}
