// The plain version of a tracker. It follows one point at a time, looks at every pixel's score, and
// measures the distance to every track. It shares only the types of its answers with the real one,
// and the search for the largest group of moves, which core/fit.tests checks by itself.

import corners { Area, Ending, Motion, Options, Point, Reason, Track }
import ../../core/fit { Move }
import ../kit/pictures { Picture }
import ./flow { Pair, no_shift }
import ./look { Look }
import ./score { energies_of }
import ./window { Window, levels_of }

pub data PlainTracker {
  options: Options,
  mask: List<Area> = [],
  tracks: List<Track> = [],
  motion: Motion? = none,
  count_before: Int = 0,
  looks: Map<Int, Look> = Map(),  // By the tracks' numbers.
  started: Int = 0,
  latest: List<Picture> = [],
}

pub fn PlainTracker.advance(edit self, picture: Picture) -> List<Ending> {
  earlier = replace(edit @latest, levels_of(picture, @options.levels))
  (before, last_motion) = (copy @tracks, @motion)
  var fates = before.map(track => @seek(earlier, track, none))
  first = fit.largest_group(thinned(moves_of(before, fates)), 1.0)
  if first is some(hint) { @seek_again(earlier, before, hint, edit fates) }
  var endings = @settle(before, fates)

  if @do_under_half_agree() and first is some(largest) {
    others = moves_of(before, fates).filter(move => gap(largest, move) >= 8.0)
    if shared_motion(others) is some(hint) { @seek_again(earlier, before, hint, edit fates) }
    endings = @settle(before, fates)
  }

  if @do_under_half_agree() and last_motion is some(hint) {
    @seek_again(earlier, before, hint, edit fates)
    endings = @settle(before, fates)
  }

  for at, fate in fates {
    if fate is :found(_, look) { @looks[before[at].number] = look }
  }

  for (x, y) in corners_strongest_first(picture, @options.min_score) {
    position = Point { x: F64(x), y: F64(y) }
    if not is_in_an_area(position, @mask) and @is_clear(position, F64(@options.min_spacing)) {
      @started += 1
      @tracks.push(Track { number: @started, position, previous: none, age: 0 })
      @looks[@started] = Look.new(picture, position)
    }
  }

  endings
}

fn PlainTracker.do_under_half_agree(self) -> Bool {
  F64(@tracks.count(track => track.agreement == :agrees)) < F64(@count_before) / 2.0
}

pub fn PlainTracker.set_mask(edit self, areas: [Area]) -> List<Ending> {
  @mask = copy areas
  ended = @tracks.filter(track => is_in_an_area(track.position, areas))
  @tracks.retain(track => not ended.has(track))
  @drop_weak_motion()
  ended.map(track => Ending { track, reason: :masked })
}

pub fn is_in_an_area(point: Point, areas: [Area]) -> Bool {
  areas.any(area => {
    F64(area.left) <= point.x < F64(area.right) and F64(area.top) <= point.y < F64(area.bottom)
  })
}

type Fate = found(Point, Look) | lost(Reason) | not_sought

// A first try has no hint, and seeks the place that the track's look pulls it to.
fn PlainTracker.seek(self, earlier: [Picture], track: Track, given_hint: Pair?) -> Fate {
  start = track.position
  if (earlier[0].width, earlier[0].height) != (@latest[0].width, @latest[0].height) {
    return :lost(:resized)
  }

  look = @looks.get(track.number) else panic("each track has a look")
  pull = if given_hint is none and track.age % 3 == 0 {
    look.pull(earlier[0], start, @options)
  } else {
    (0.0, 0.0)
  }

  (origin, hint) = (Point { x: start.x + pull.0, y: start.y + pull.1 }, given_hint else no_shift)
  end = match flow.search(earlier, @latest, origin, hint) {
    :found(point) => point
    :left_frame if flow.is_still_in_view(earlier, @latest, start) => return :lost(:changed)
    :left_frame => return :lost(:left_frame)
    :featureless => return :lost(:featureless)
  }

  :found(back) =
    flow.search(@latest, earlier, end, hint.times(-1.0)) else return :lost(:failed_return)
  if distance(back, start) > @options.max_return_error { return :lost(:failed_return) }

  similarity = Window.new(earlier[0], origin.x, origin.y).similarity(@latest[0], end.x, end.y)
  if similarity < @options.min_similarity { return :lost(:changed) }

  :found(end, look.carried_to(@latest[0], end, @options.min_similarity) else return :lost(:changed))
}

// A find counts if it's within 8 pixels of where the hint takes the track, or of where the motion
// that most of the finds share does.
fn PlainTracker.seek_again(
  self,
  earlier: [Picture],
  tracks: [Track],
  hint: Motion,
  edit fates: [Fate],
) {
  finds = List.filled_by(tracks.size, at => {
    if fates[at] is :found(_, _) { return Fate.not_sought }
    @seek(earlier, tracks[at], whole_shift(hint, tracks[at].position))
  })

  shared = shared_motion(moves_of(tracks, finds)) else hint
  for at, find in finds {
    :found(to, _) = find else continue
    move = Move { from: tracks[at].position, to }
    if min(gap(hint, move), gap(shared, move)) < 8.0 { fates[at] = find }
  }
}

fn moves_of(tracks: [Track], fates: [Fate]) -> List<Move> {
  var moves = List<Move>()
  for at, fate in fates {
    if fate is :found(to, _) { moves.push(Move { from: tracks[at].position, to }) }
  }

  moves
}

// Every so many of the moves, which leaves at least 256.
fn thinned(moves: [Move]) -> List<Move> {
  stride = max(moves.size / 256, 1)
  var kept = List<Move>()
  for at in 0..=moves.size - stride by stride { kept.push(moves[at]) }
  kept
}

// At least three of the moves share it, and over half.
fn shared_motion(moves: [Move]) -> Motion? {
  motion = try fit.largest_group(moves, 1.0)
  count = moves.count(move => gap(motion, move) < 1.0)
  if count >= max(3, moves.size / 2 + 1) { motion } else { none }
}

// Sets the live tracks and the motion, and returns the endings.
fn PlainTracker.settle(edit self, before: [Track], fates: [Fate]) -> List<Ending> {
  var endings = List<Ending>()
  @tracks.clear()
  for at, track in before {
    match fates[at] {
      :found(position, _) if is_in_an_area(position, @mask) =>
        endings.push(Ending { track, reason: :masked })
      :found(position, _) if @is_clear(position, F64(@options.min_spacing) / 2.0) =>
        @tracks.push(Track { ..track, position, previous: track.position, age: track.age + 1 })
      :found(_, _) => endings.push(Ending { track, reason: :crowded })
      :lost(reason) => endings.push(Ending { track, reason })
      :not_sought => panic("each track gets a first try")
    }
  }

  @judge(before.size)
  endings
}

fn PlainTracker.judge(edit self, count_before: Int) {
  limit = @options.max_motion_error
  moves = @tracks.filter_map(track => track.previous.map(from => Move { from, to: track.position }))
  @motion = fit.largest_group(moves, limit)
  if @motion is some(motion) {
    for edit track in @tracks {
      track.agreement = if miss(motion, track) <= limit { :agrees } else { :disagrees }
    }
  }

  @count_before = count_before
  @drop_weak_motion()
}

fn PlainTracker.drop_weak_motion(edit self) {
  count = @tracks.count(track => track.agreement == :agrees)
  if @motion is none or count < 8 or F64(count) < F64(@count_before) / 4.0 {
    @motion = none
    for edit track in @tracks { track.agreement = :unjudged }
  }
}

// Where a motion takes a point, going by its four numbers.
fn moved(motion: Motion, point: Point) -> (F64, F64) {
  (cos, sin) = (motion.turn.cos_full_range(), motion.turn.sin_full_range())
  (
    motion.scale * (point.x * cos - point.y * sin) + motion.shift_x,
    motion.scale * (point.x * sin + point.y * cos) + motion.shift_y,
  )
}

pub fn whole_shift(motion: Motion, point: Point) -> Pair {
  (x, y) = moved(motion, point)
  Pair { x: (x - point.x).round(), y: (y - point.y).round() }
}

fn gap(motion: Motion, move: Move) -> F64 {
  (x, y) = moved(motion, move.from)
  (across, down) = (x - move.to.x, y - move.to.y)
  (across * across + down * down).sqrt()
}

// How far a motion takes a track's previous position from its new one.
pub fn miss(motion: Motion, track: Track) -> F64 {
  gap(motion, Move {
    from: track.previous else panic("a new track can't be judged"),
    to: track.position,
  })
}

fn PlainTracker.is_clear(self, place: Point, room: F64) -> Bool {
  @tracks.all(track => distance(track.position, place) >= room)
}

pub fn distance(a: Point, b: Point) -> F64 {
  ((a.x - b.x) * (a.x - b.x) + (a.y - b.y) * (a.y - b.y)).sqrt()
}

pub fn corners_strongest_first(picture: Picture, min_score: F32) -> List<(Int, Int)> {
  energies = energies_of(picture)
  scores = energies.map(energy => energy.score())
  var peaks = List<(Int, Int)>()
  for y in 10..picture.height - 10 {
    for x in 10..picture.width - 10 {
      score = scores[y * picture.width + x]
      is_peak = score >= min_score and [y - 1, y, y + 1].all(v => {
        [x - 1, x, x + 1].all(u => scores[v * picture.width + u] <= score)
      })

      if is_peak and energies[y * picture.width + x].has_two_directions() { peaks.push((x, y)) }
    }
  }

  peaks.sorted_by(((x, y)) => -scores[y * picture.width + x])
}
