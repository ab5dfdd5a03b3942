// Finds the motion of the largest group of points that move together.
//
// Counting the moves that are merely near a guess would favor one that's halfway between two
// groups, and would credit a small group with a large one that's beside it. So groups are taken out
// one by one, and each only reaches as far as its own moves are scattered.

import random
import ./frame { Point }
import ./motion { Motion }
import ./options { Distance }

pub data Move { from: Point, to: Point }

// Tracks on one rigid thing usually fit its motion to within this many pixels.
const close = 0.25

// In a clean picture, most of them fit it to within this many. A slight zoom or turn can fit two
// groups closely, but not as well as this.
const exact = 0.03

// If a quarter of the moves are in a group, no pair comes from it once in 15 million times.
const pair_count = 256

// How many moves each pair's motion is tried on.
const sample_size = 128

// A group that's large enough to give a motion is among the first few that are found.
const max_groups = 8

// If the likeliest group has fewer moves than this, the rest are scattered, and the next group has
// to start with a longer reach.
const few = 8

// The best of many guesses fits a few moves by luck, so its group is taken to have one more move,
// which misses by this many pixels.
const luck = 0.1

// A scattered group's reach about doubles each time that it's fitted.
const max_refits = 12

// No group reaches farther than `distance`. Any one move is a group.
pub fn largest_group(moves: [Move], distance: Distance) -> Motion? {
  claim never panics
  claim terminates

  var rest = copy moves, taken = List<Move>(), first_reach = exact
  var best: Group? = none, best_count = 0
  leeway = min(close, distance)
  for round in 0..=max_groups {
    if rest.size <= best_count { break }

    // What stands still goes first, so that a logo is never fitted together with a slow pan.
    found = if round == 0 {
      standing_still.refitted(rest, exact, 0.0, distance)
    } else {
      next_group(rest, first_reach, distance)
    }

    (guess, reach) = found else continue
    var group = Group { guess, backers: taken.filter(move => guess.fits(move, leeway)) }
    group.backers.reserve(rest.size)
    taken.reserve(rest.size)
    before = rest.size
    rest.retain(move => {
      if guess.fits(move, max(reach, leeway)) { group.backers.push(move) }
      if guess.fits(move, reach) { taken.push(move) }
      not guess.fits(move, reach)
    })

    count = before - rest.size
    if round > 0 and count < few { first_reach = min(4.0 * reach, distance) }
    if best is not some(other) or group.votes_against(other) > other.votes_against(group) {
      (best, best_count) = (group, count)
    }
  }

  (try best).guess.motion()
}

// Its backers are its own moves, and any others that it fits closely. That's because one thing's
// moves can fall into several groups, as when each kind of corner on it is off in its own way.
type Group { guess: Guess, backers: List<Move> }

fn Group.votes_against(self, other: Group) -> Int {
  @backers.count(move => @guess.squared_miss(move) <= other.guess.squared_miss(move))
}

// A motion in a form that needs no sines. `along` and `across` are its scale times the cosine and
// the sine of its turn.
type Guess { along: F64, across: F64, shift_x: F64, shift_y: F64 }

const standing_still = Guess { along: 1.0, across: 0.0, shift_x: 0.0, shift_y: 0.0 }

fn Guess.motion(self) -> Motion? {
  Motion.new(@along.hypot(@across), @across.atan2(@along), @shift_x, @shift_y) catch _ { none }
}

inline fn Guess.squared_miss(self, move: Move) -> F64 {
  x = @along * move.from.x - @across * move.from.y + @shift_x - move.to.x
  y = @across * move.from.x + @along * move.from.y + @shift_y - move.to.y
  x * x + y * y
}

inline fn Guess.fits(self, move: Move, reach: F64) -> Bool { @squared_miss(move) <= reach * reach }

// The least-squares fit. It's only a shift if the moves all start at one point.
fn Guess.through(moves: [Move]) -> Guess {
  var from_x = 0.0, from_y = 0.0, to_x = 0.0, to_y = 0.0
  for move in moves {
    (from_x, from_y) = (from_x + move.from.x, from_y + move.from.y)
    (to_x, to_y) = (to_x + move.to.x, to_y + move.to.y)
  }

  count = F64(moves.size)
  (from_x, from_y, to_x, to_y) = (from_x / count, from_y / count, to_x / count, to_y / count)
  var spread = 0.0, dot = 0.0, cross = 0.0
  for move in moves {
    (x, y, u, v) = (move.from.x - from_x, move.from.y - from_y, move.to.x - to_x, move.to.y - to_y)
    spread += x * x + y * y
    dot += x * u + y * v
    cross += x * v - y * u
  }

  (along, across) = if spread > 0.0 { (dot / spread, cross / spread) } else { (1.0, 0.0) }
  Guess {
    along,
    across,
    shift_x: to_x - (along * from_x - across * from_y),
    shift_y: to_y - (across * from_x + along * from_y),
  }
}

// The likeliest group's guess, and its reach.
fn next_group(moves: [Move], first_reach: F64, distance: Distance) -> (Guess, F64)? {
  proved require moves.size > 0
  claim never panics

  (guess, reach) = try likeliest(moves, exact).refitted(moves, first_reach, luck, distance)
  if reach <= close { return (guess, reach) }

  // Exact fits say little about moves that are so scattered, so the guess may have joined two
  // groups.
  likeliest(moves, reach / 6.0).refitted(moves, reach / 3.0, luck, distance)
}

// Of the motions through some pairs of moves, the one that the most moves fit best. A move that
// misses by `half_miss` counts for half.
fn likeliest(moves: [Move], half_miss: F64) -> Guess {
  proved require moves.size > 0
  claim never panics

  // The seed is fixed, so that the answer is the same on every run.
  var rng = random.new(1)
  sample = if moves.size <= sample_size {
    copy moves
  } else {
    List.filled_by(sample_size, _ => moves[rng.below(moves.size)])
  }

  var best = Guess.through(moves[..1]), best_score = 0.0
  for tried in 0..pair_count {
    // The larger a group is, the sooner a pair comes from it.
    share = best_score / F64(sample.size)
    if F64(tried) * share * share > 16.0 { break }

    guess = Guess.through([moves[rng.below(moves.size)], moves[rng.below(moves.size)]])

    // Any two moves fit some motion, so one with a strong turn or zoom needs a third to back it.
    var score = -min(10.0 * ((guess.along - 1.0).abs() + guess.across.abs()), 1.5)
    for move in sample {
      score += 1.0 / (1.0 + guess.squared_miss(move) / (half_miss * half_miss))
    }

    if score > best_score { (best, best_score) = (guess, score) }
  }

  best
}

// Fits a guess to the moves that are within its reach, until hardly any join or leave, and returns
// it with that reach. The reach is three times their typical miss, and at most `distance`. It's
// none if no move is within its first reach.
fn Guess.refitted(
  self,
  moves: [Move],
  first_reach: F64,
  extra_miss: F64,
  distance: Distance,
) -> (Guess, F64)? {
  claim never panics

  var guess = self, reach = first_reach, count = 0, group = List<Move>()
  group.reserve(moves.size)
  for _ in 0..max_refits {
    group.clear()
    for move in moves {
      if guess.fits(move, reach) { group.push(move) }
    }

    if group.is_empty() or group.size == count { break }
    is_settled = (group.size - count).abs() < count / 50
    (guess, count) = (Guess.through(group), group.size)

    // Any two moves fit some motion, so only the others and the extra one count.
    var squares = extra_miss * extra_miss
    for move in group { squares += guess.squared_miss(move) }
    reach = min(max(3.0 * (squares / F64(max(count - 1, 1))).sqrt(), exact), distance)
    if is_settled { break }
  }

  if count == 0 { none } else { (guess, reach) }
}
