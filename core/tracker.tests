// The motions that lost tracks were sought again by, in the latest frame.
pub fn hints_of(tracker: Tracker) -> List<Motion> { tracker.retries.map(retry => retry.hint) }

// Where the next frame's first try will seek each track from, by its number.
pub fn origins_of(tracker: Tracker) -> Map<Int, Point> {
  var origins = Map<Int, Point>()
  for at, lead in fate.first_leads(tracker.latest, tracker.tracks, tracker.looks, tracker.options) {
    origins[tracker.tracks[at].number] = Point {
      x: lead.start.x + lead.pull.x,
      y: lead.start.y + lead.pull.y,
    }
  }

  origins
}
