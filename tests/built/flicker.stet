// Checks that the tracks on a still scene stay put through a minute of flicker. test/flicker.sh
// builds and runs it.

import corners { Frame, Tracker }

fn main() -> u8 {
  pictures = [slabs(10), slabs(9)]
  var tracker = Tracker.new()
  _ = tracker.advance(Frame.new(pictures[0], 640, 480))
  starts = tracker.tracks.map(track => track.position)
  for k in 1..=1800 { _ = tracker.advance(Frame.new(pictures[k % 2], 640, 480)) }

  distances = tracker.tracks.filter_map(track => {
    starts.get(track.number - 1).map(start => track.position.distance_to(start))
  })

  near = distances.count(distance => distance <= 1.0)
  far = distances.count(distance => distance > 2.0)
  Console.print("of {starts.size} tracks, {near} are within 1 pixel and {far} are over 2 off")
  if starts.size == 259 and 100 * near >= 95 * starts.size and far == 0 { 0 } else { 1 }
}

// The kit's slabs, which a built program can't import, in so many tenths of the full light.
fn slabs(tenths: Int) -> List<u8> {
  List.filled_by(640 * 480, i => {
    n = (1009 * (i % 640 / 20) + 9176 * (i / 640 / 20)) % 65_521
    u8(n * n * n % 65_521 % 256 * tenths / 10)
  })
}
