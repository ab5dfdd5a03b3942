// Finds the motion of the largest group of points that move together.
//
// Counting the moves that are merely near a guess would favor one that's halfway between two
// groups, and would credit a small group with a large one that's beside it. So groups are taken out
// one by one, and each only reaches as far as its own moves are scattered.

import random
import ./frame { Point }
import ./motion { Motion }
import ./options { Distance }

pub data Move { from: Point, to: Point }

// Tracks on one rigid thing usually fit its motion to within this many pixels.
const close = 0.25

// In a clean picture, most of them fit it to within this many. A slight zoom or turn can fit two
// groups closely, but not as well as this.
const exact = 0.03

// A group that's large enough to give a motion is among the first few that are found.
const max_groups = 8

// If the likeliest group has fewer moves than this, the rest are scattered. The next group then
// starts with `widening` times its reach, so that they're gathered before the groups run out.
const few = 8
const widening = 4.0

// No group reaches farther than `distance`. Any one move is a group.
pub fn largest_group(moves: [Move], distance: Distance) -> Motion? {
  claim never panics
  claim terminates

  var pool = Pool { left: copy moves, taken: [], leeway: min(close, distance) }
  var best: Group? = none, first_reach = exact

  // What stands still goes first, so that a logo is never fitted together with a slow pan.
  if still_fit(moves, distance) is some(fit) { best = pool.take_out(fit) }

  for _ in 0..max_groups {
    to_beat = if best is some(leader) { leader.own.size } else { 0 }
    if pool.left.size <= to_beat { break }

    fit = likeliest_fit(pool.left, first_reach, distance) else break
    group = pool.take_out(fit)
    if group.own.size < few { first_reach = min(widening * fit.reach, distance) }
    if best is not some(other) or group.outvotes(other) { best = group }
  }

  (try best).guess.motion()
}

// The moves that are in no group yet, and those that are. Any move is the ally of a group that fits
// it to within `leeway`.
type Pool { left: List<Move>, taken: List<Move>, leeway: F64 }

// Makes a group of the moves that are left within a fit's reach.
fn Pool.take_out(edit self, fit: Fit) -> Group {
  claim never panics

  own = fit.moves_among(@left)
  @left.retain(move => not fit.holds(move))

  backing = Fit { ..fit, reach: @leeway }
  allies = backing.moves_among(@left) + backing.moves_among(@taken)
  @taken.extend(own)
  Group { guess: fit.guess, own, allies }
}

// Its allies are the moves outside it that it fits closely. They vote with its own, because one
// thing's moves can fall into several groups, as when each kind of corner is off in its own way.
type Group { guess: Guess, own: List<Move>, allies: List<Move> }

fn Group.outvotes(self, other: Group) -> Bool { @votes_against(other) > other.votes_against(self) }

// A move only votes for it if the other group doesn't fit that move better.
fn Group.votes_against(self, other: Group) -> Int {
  @own.count(move => @wins(move, other)) + @allies.count(move => @wins(move, other))
}

inline fn Group.wins(self, move: Move, other: Group) -> Bool {
  @guess.squared_miss(move) <= other.guess.squared_miss(move)
}

// A guess, and the most that a move can miss it by and still be in its group.
type Fit { guess: Guess, reach: F64 }

inline fn Fit.holds(self, move: Move) -> Bool { @guess.fits(move, @reach) }

fn Fit.moves_among(self, moves: [Move]) -> List<Move> {
  claim never panics

  // A `filter` would keep growing its list, which shows in a frame's time.
  var held = List<Move>()
  held.reserve(moves.size)
  for move in moves {
    if @holds(move) { held.push(move) }
  }

  held
}

// A group reaches this many times as far as its moves typically miss, which takes in nearly all.
const reach_in_misses = 3.0

// The best of many guesses fits a few moves by luck, so its group is taken to have one more move,
// which misses by this many pixels.
const luck = 0.1

// Standing still is a single guess, so it owes nothing to luck.
fn still_fit(moves: [Move], distance: Distance) -> Fit? {
  claim never panics

  Fit { guess: standing_still, reach: exact }.settled(moves, 0.0, distance)
}

fn likeliest_fit(moves: [Move], first_reach: F64, distance: Distance) -> Fit? {
  proved require moves.size > 0
  claim never panics

  first = Fit { guess: likeliest_guess(moves, exact), reach: first_reach }
  fit = try first.settled(moves, luck, distance)
  if fit.reach <= close { return fit }

  // Exact fits say little about moves that are so scattered, so the guess may have joined two
  // groups. This starts again, and favors a guess that misses by half as much.
  typical_miss = fit.reach / reach_in_misses
  second = Fit { guess: likeliest_guess(moves, typical_miss / 2.0), reach: typical_miss }
  second.settled(moves, luck, distance)
}

// A scattered group's reach about doubles each time that it's fitted.
const max_refits = 12

// A group has settled once its size changes by under one move in this many. Fitting it again would
// take time, and change little.
const settled_ratio = 50

// Fits the guess to the moves that are within reach, and the reach to how far those miss, until
// hardly any join or leave. The reach ends up at most `distance`. It's none if no move is within
// reach at first.
fn Fit.settled(self, moves: [Move], extra_miss: F64, distance: Distance) -> Fit? {
  claim never panics

  var fit = self, count = 0
  for _ in 0..max_refits {
    held = fit.moves_among(moves)
    if held.is_empty() or held.size == count { break }
    is_settled = (held.size - count).abs() < count / settled_ratio
    guess = Guess.through(held)
    reach = min(max(reach_in_misses * guess.typical_miss(held, extra_miss), exact), distance)
    (fit, count) = (Fit { guess, reach }, held.size)
    if is_settled { break }
  }

  if count == 0 { none } else { fit }
}

// If a quarter of the moves are in a group, no pair comes from it once in 15 million times.
const pair_count = 256

// It's about as safe to stop once this many of the pairs should have come from the best guess's
// group, since a larger group would have given more.
const enough_pairs = 16.0

// How many moves each pair's motion is tried on.
const sample_size = 128

// Of the motions through some pairs of moves, the one that the most moves fit best. A move that
// misses by `half_miss` counts for half.
fn likeliest_guess(moves: [Move], half_miss: F64) -> Guess {
  proved require moves.size > 0
  claim never panics

  // The seed is fixed, so that the answer is the same on every run.
  var rng = random.new(1)
  sample = if moves.size <= sample_size {
    copy moves
  } else {
    List.filled_by(sample_size, _ => moves[rng.below(moves.size)])
  }

  var best = Guess.through(moves[..1]), best_score = 0.0
  for tried in 0..pair_count {
    share = best_score / F64(sample.size)
    if F64(tried) * share * share > enough_pairs { break }

    guess = Guess.through([moves[rng.below(moves.size)], moves[rng.below(moves.size)]])
    var score = -guess.penalty()
    for move in sample {
      score += 1.0 / (1.0 + guess.squared_miss(move) / (half_miss * half_miss))
    }

    if score > best_score { (best, best_score) = (guess, score) }
  }

  best
}

// Any two moves fit some motion, so one with a strong turn or zoom needs a third to back it. A
// camera seldom turns or zooms by a tenth in one frame, so that much costs a guess one move. At the
// most, a pair counts for less than a lone shift does, and three moves still count for more.
const penalty_rate = 10.0
const max_penalty = 1.5

fn Guess.penalty(self) -> F64 {
  min(penalty_rate * ((@along - 1.0).abs() + @across.abs()), max_penalty)
}

// A motion in a form that needs no sines. `along` and `across` are its scale times the cosine and
// the sine of its turn.
type Guess { along: F64, across: F64, shift_x: F64, shift_y: F64 }

const standing_still = Guess { along: 1.0, across: 0.0, shift_x: 0.0, shift_y: 0.0 }

fn Guess.motion(self) -> Motion? {
  Motion.new(@along.hypot(@across), @across.atan2(@along), @shift_x, @shift_y) catch _ { none }
}

inline fn Guess.squared_miss(self, move: Move) -> F64 {
  x = @along * move.from.x - @across * move.from.y + @shift_x - move.to.x
  y = @across * move.from.x + @along * move.from.y + @shift_y - move.to.y
  x * x + y * y
}

inline fn Guess.fits(self, move: Move, reach: F64) -> Bool { @squared_miss(move) <= reach * reach }

// The root mean square of the misses, and of one extra. Any two moves fit some motion, so two of
// them don't count.
fn Guess.typical_miss(self, moves: [Move], extra_miss: F64) -> F64 {
  var squares = extra_miss * extra_miss
  for move in moves { squares += @squared_miss(move) }
  (squares / F64(max(moves.size - 1, 1))).sqrt()
}

// The least-squares fit. It's only a shift if the moves all start at one point.
fn Guess.through(moves: [Move]) -> Guess {
  var from_x = 0.0, from_y = 0.0, to_x = 0.0, to_y = 0.0
  for move in moves {
    (from_x, from_y) = (from_x + move.from.x, from_y + move.from.y)
    (to_x, to_y) = (to_x + move.to.x, to_y + move.to.y)
  }

  count = F64(moves.size)
  (from_x, from_y, to_x, to_y) = (from_x / count, from_y / count, to_x / count, to_y / count)
  var spread = 0.0, dot = 0.0, cross = 0.0
  for move in moves {
    (x, y, u, v) = (move.from.x - from_x, move.from.y - from_y, move.to.x - to_x, move.to.y - to_y)
    spread += x * x + y * y
    dot += x * u + y * v
    cross += x * v - y * u
  }

  (along, across) = if spread > 0.0 { (dot / spread, cross / spread) } else { (1.0, 0.0) }
  Guess {
    along,
    across,
    shift_x: to_x - (along * from_x - across * from_y),
    shift_y: to_y - (across * from_x + along * from_y),
  }
}
