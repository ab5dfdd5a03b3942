// The plain version of a tracker. It follows one point at a time, looks at every pixel's score, and
// measures the distance to every track. It shares only the types of its answers with the real one,
// and the search for the largest group of moves, which core/fit.tests checks by itself.

import corners { Ending, Motion, Options, Point, Reason, Track }
import ../../core/fit { Move }
import ../../core/pictures { Picture }
import ./flow
import ./look { Look }
import ./score { energies_of }
import ./window { Window, levels_of }

pub data PlainTracker {
  options: Options,
  tracks: List<Track> = [],
  motion: Motion? = none,
  looks: Map<Int, Look> = Map(),  // By the tracks' numbers.
  started: Int = 0,
  latest: List<Picture> = [],
}

pub fn PlainTracker.advance(edit self, picture: Picture) -> List<Ending> {
  earlier = replace(edit @latest, levels_of(picture, @options.levels))
  count_before = @tracks.size
  var endings = List<Ending>()
  for track in replace(edit @tracks, []) {
    position = @follow(earlier, track) catch reason {
      endings.push(Ending { track, reason })
      continue
    }

    @tracks.push(Track { ..track, position, previous: track.position, age: track.age + 1 })
  }

  @judge(count_before)
  for (x, y) in corners_strongest_first(picture, @options.min_score) {
    position = Point { x: F64(x), y: F64(y) }
    if @is_clear(position, F64(@options.min_spacing)) {
      @started += 1
      @tracks.push(Track { number: @started, position, previous: none, age: 0 })
      @looks[@started] = Look.new(picture, position)
    }
  }

  endings
}

fn PlainTracker.follow(edit self, earlier: [Picture], track: Track) -> Point fails Reason {
  start = track.position
  if (earlier[0].width, earlier[0].height) != (@latest[0].width, @latest[0].height) {
    fail :resized
  }

  end = match flow.search(earlier, @latest, start) {
    :found(point) => point
    :left_frame if flow.is_still_in_view(earlier, @latest, start) => fail :changed
    :left_frame => fail :left_frame
    :featureless => fail :featureless
  }

  :found(back) = flow.search(@latest, earlier, end) else fail :failed_return
  if distance(back, start) > @options.max_return_error { fail :failed_return }

  similarity = Window.new(earlier[0], start.x, start.y).similarity(@latest[0], end.x, end.y)
  if similarity < @options.min_similarity { fail :changed }

  look = @looks.get(track.number) else panic("each track has a look")
  @looks[track.number] =
    look.carried_to(@latest[0], end, @options.min_similarity) else fail :changed
  if not @is_clear(end, F64(@options.min_spacing) / 2.0) { fail :crowded }
  end
}

fn PlainTracker.judge(edit self, count_before: Int) {
  limit = @options.max_motion_error
  moves = @tracks.filter_map(track => track.previous.map(from => Move { from, to: track.position }))
  @motion = fit.largest_group(moves, limit)
  if @motion is some(motion) {
    for edit track in @tracks {
      track.agreement = if miss(motion, track) <= limit { :agrees } else { :disagrees }
    }
  }

  count = @tracks.count(track => track.agreement == :agrees)
  if @motion is none or count < 8 or F64(count) < F64(count_before) / 4.0 {
    @motion = none
    for edit track in @tracks { track.agreement = :unjudged }
  }
}

// Where a motion takes a point, going by its four numbers.
fn moved(motion: Motion, point: Point) -> (F64, F64) {
  (cos, sin) = (motion.turn.cos_full_range(), motion.turn.sin_full_range())
  (
    motion.scale * (point.x * cos - point.y * sin) + motion.shift_x,
    motion.scale * (point.x * sin + point.y * cos) + motion.shift_y,
  )
}

// How far a motion takes a track's previous position from its new one.
pub fn miss(motion: Motion, track: Track) -> F64 {
  (x, y) = moved(motion, track.previous else panic("a new track can't be judged"))
  (across, down) = (x - track.position.x, y - track.position.y)
  (across * across + down * down).sqrt()
}

fn PlainTracker.is_clear(self, place: Point, room: F64) -> Bool {
  @tracks.all(track => distance(track.position, place) >= room)
}

pub fn distance(a: Point, b: Point) -> F64 {
  ((a.x - b.x) * (a.x - b.x) + (a.y - b.y) * (a.y - b.y)).sqrt()
}

pub fn corners_strongest_first(picture: Picture, min_score: F32) -> List<(Int, Int)> {
  energies = energies_of(picture)
  scores = energies.map(energy => energy.score())
  var peaks = List<(Int, Int)>()
  for y in 10..picture.height - 10 {
    for x in 10..picture.width - 10 {
      score = scores[y * picture.width + x]
      is_peak = score >= min_score and [y - 1, y, y + 1].all(v => {
        [x - 1, x, x + 1].all(u => scores[v * picture.width + u] <= score)
      })

      if is_peak and energies[y * picture.width + x].has_two_directions() { peaks.push((x, y)) }
    }
  }

  peaks.sorted_by(((x, y)) => -scores[y * picture.width + x])
}
