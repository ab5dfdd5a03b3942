// Each move starts in a box of some size from `corner`, and misses its motion by up to `noise`
// along each axis.
fn moves_of(
  motion: Motion,
  count: Int,
  noise: F64,
  edit rng: random.Rng,
  corner: (F64, F64) = (1000.0, 1000.0),
  size: (F64, F64) = (600.0, 400.0),
) -> List<Move> {
  List.filled_by(count, _ => {
    from = Point { x: corner.0 + size.0 * rng.float(), y: corner.1 + size.1 * rng.float() }
    (x, y) = motion.apply(from.x, from.y)
    (across, down) = (noise * (2.0 * rng.float() - 1.0), noise * (2.0 * rng.float() - 1.0))
    Move { from, to: Point { x: x + across, y: y + down } }
  })
}

fn shift(x: F64, y: F64) -> Motion { Motion.new(1.0, 0.0, x, y) }

// The farthest apart that two motions take the start of any of the moves.
fn gap(found: Motion?, truth: Motion, moves: [Move]) -> F64 {
  motion = found else return F64.infinity()
  var widest = 0.0
  for move in moves {
    (a, b) = (motion.apply(move.from.x, move.from.y), truth.apply(move.from.x, move.from.y))
    widest = max(widest, (a.0 - b.0).hypot(a.1 - b.1))
  }

  widest
}

test "no moves give no motion" { expect largest_group([], 1.0) is none }

test "one move gives its shift" {
  move = Move { from: Point { x: 40.0, y: 30.0 }, to: Point { x: 90.0, y: 25.0 } }
  expect largest_group([move], 1.0) == shift(50.0, -5.0)
}

test "points that stay put give exactly no move, at any distance" {
  var rng = random.new(1)
  moves = moves_of(shift(0.0, 0.0), 300, 0.0, edit rng)
  expect largest_group(moves, each(0.0, 1.0, F64.infinity())) == shift(0.0, 0.0)
}

test "two moves that go together outweigh a stray" (seed: u16) {
  var rng = random.new(seed)
  truth = shift(50.0, 3.0)
  group = moves_of(truth, 2, 0.0, edit rng)
  moves = moves_of(shift(-20.0, 9.0), 1, 0.0, edit rng) + group
  expect gap(largest_group(moves, 1.0), truth, group) < 0.001
}

type Percent = Int where 0 <= it <= 90
type Count = Int where 40 <= it <= 600

// Two groups that are as close as 1.1 pixels, the second with so many percent of the first's moves.
test "a smaller group and strays have no effect on the motion" (
  seed: u16,
  count: Count,
  rival: Percent,
  strays: Percent,
  is_beside: Bool,
) {
  set_time_limit(120s)
  var rng = random.new(seed)
  truth = Motion.new(0.95 + 0.1 * rng.float(), 0.1 * rng.float(), 3.0, -6.0)
  other = truth.then(shift(1.1 + 20.0 * rng.float().powi(4), 0.0))
  group = moves_of(truth, count, 0.05, edit rng)
  corner = if is_beside { (1600.0, 1000.0) } else { (1000.0, 1000.0) }
  var moves = group + moves_of(other, count * rival / 100, 0.05, edit rng, corner)
  moves += moves_of(truth, 2 * count * strays / 100, 60.0, edit rng)
  rng.shuffle(edit moves)
  expect gap(largest_group(moves, 1.0), truth, group) < 0.05
}

test "a scattered group beats a smaller one that's exact" (seed: u16) {
  var rng = random.new(seed)
  truth = shift(9.0, 2.0)
  group = moves_of(truth, 300, 0.65, edit rng)
  moves = moves_of(shift(0.0, 0.0), 250, 0.0, edit rng) + group
  expect gap(largest_group(moves, 1.0), truth, group) < 0.25
}

type Many = Int where 100 <= it <= 600
type Hundredths = Int where 20 <= it <= 70
type Multiple = Int where 4 <= it <= 12
type Rival = Int where 5 <= it <= 70

// The gap between the groups, and the distance, are multiples of the larger one's noise.
test "a smaller group that's exact doesn't win, though the other is within its distance" (
  seed: u16,
  count: Many,
  rival: Rival,
  scatter: Hundredths,
  apart: Multiple,
  limit: Multiple,
  is_still: Bool,
) {
  set_time_limit(120s)
  var rng = random.new(seed)
  noise = F64(scatter) / 100.0
  other = if is_still { shift(0.0, 0.0) } else { Motion.new(1.01, 0.02, 3.0, -6.0) }
  truth = other.then(shift(F64(apart) * noise, 0.0))
  group = moves_of(truth, count, noise, edit rng)
  var moves = group + moves_of(other, count * rival / 100, 0.0, edit rng, (1000.0, 1400.0))
  rng.shuffle(edit moves)
  expect gap(largest_group(moves, F64(limit) * noise), truth, group) < noise
}

// Two groups that a slight zoom or turn could join. Either they share a frame and their moves are
// nearly the same, or each is a small patch that's far from the other.
type Layout = side_by_side | far_patches
type Thousandths = Int where 0 <= it <= 30

test "a smaller group leaves the motion as it was, though one motion could nearly fit both" (
  seed: u16,
  layout: Layout,
  count: Count,
  rival: Rival,
  scatter: Thousandths,
  is_still: Bool,
) {
  set_time_limit(120s)
  var rng = random.new(seed)
  (size, least) = match layout {
    :side_by_side => ((300.0, 400.0), 0.2)
    :far_patches => ((80.0, 80.0), 1.0)
  }

  (noise, apart, angle) = (F64(scatter) / 1000.0, least * (1.0 + rng.float()), 6.3 * rng.float())
  other = if is_still { shift(0.0, 0.0) } else { Motion.new(1.01, 0.02, 3.0, -6.0) }
  truth = other.then(shift(apart * angle.cos(), apart * angle.sin()))
  group = moves_of(truth, count, noise, edit rng, (1000.0, 1000.0), size)
  var moves = group + moves_of(other, count * rival / 100, noise, edit rng, (1300.0, 1000.0), size)
  rng.shuffle(edit moves)
  alone = largest_group(group, 1.0) else panic("there are moves")
  expect gap(largest_group(moves, 1.0), alone, moves) < 0.01
}

test "two groups that are close don't add up to beat a larger one" (seed: u16) {
  var rng = random.new(seed)
  truth = shift(9.0, 2.0)
  group = moves_of(truth, 150, 0.05, edit rng)
  moves = moves_of(shift(0.0, 0.0), 100, 0.05, edit rng)
    + moves_of(shift(1.5, 0.0), 100, 0.05, edit rng)
    + group
  expect gap(largest_group(moves, 1.0), truth, group) < 0.05
}

test "a fit is as good at the far end of the largest frame" {
  var rng = random.new(1)
  truth = Motion.new(1.01, 0.0, -160_000.0, -160_003.0)
  moves = moves_of(truth, 100, 0.05, edit rng, (16e6, 16e6))
  expect gap(largest_group(moves, 1.0), truth, moves) < 0.05
}

test "a scattered group isn't grown from a guess that joins it to a few exact moves" {
  (seed, count, rivals, noise, apart, distance) =
    each((12, 228, 15, 0.61, 6.71, 3.66), (5, 129, 14, 0.43, 1.72, 1.72))
  var rng = random.new(seed)
  other = Motion.new(1.01, 0.02, 3.0, -6.0)
  truth = other.then(shift(apart, 0.0))
  group = moves_of(truth, count, noise, edit rng)
  var moves = group + moves_of(other, rivals, 0.0, edit rng, (1000.0, 1400.0))
  rng.shuffle(edit moves)
  expect gap(largest_group(moves, distance), truth, group) < noise
}
