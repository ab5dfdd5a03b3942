// The endless patterns that the tests draw. Most give a gray level for each whole position.

// Grit, gravel and the cover are the patterns that the tickets' cases are written in. In grit, no
// pixel says anything about the next.
pub fn grit(x: Int, y: Int) -> Int {
  n = (1009 * x + 9176 * y).floor_mod(65_521)
  n * n * n % 65_521 % 256
}

// Grit whose stones are 3 pixels wide.
pub fn gravel(x: Int, y: Int) -> Int { grit(x.floor_div(3), y.floor_div(3)) }

// Other gravel, for whatever is in front of the scene.
pub fn cover(x: Int, y: Int) -> Int { gravel(x + 3 * 500, y) }

// Grit whose stones are 20 pixels wide.
pub fn slabs(x: Int, y: Int) -> Int { grit(x.floor_div(20), y.floor_div(20)) }

// Grit that's enlarged smoothly, so that it's soft and can be sampled anywhere.
pub fn clouds(x: F64, y: F64) -> Int { blended(grit, x / 16.0, y / 16.0) / 2 + 50 }

// Squares of random grays, each `grain` pixels wide. Grit repeats after about 125 stones, and
// this doesn't.
pub fn speckle(x: Int, y: Int, grain: Int) -> Int {
  (255.0 * height_at(x.floor_div(grain), y.floor_div(grain))).to_int_clamped()
}

pub fn fine_speckle(x: Int, y: Int) -> Int { speckle(x, y, 1) }

// A landscape with detail from 3 to 48 pixels wide, which can be sampled anywhere. Its
// brightness is from 30 to 210.
pub fn terrain(x: F64, y: F64) -> F64 {
  var sum = 30.0
  for cell in [3.0, 7.0, 19.0, 48.0] { sum += 45.0 * bumps(x / cell + cell, y / cell - cell) }
  sum
}

// Passes smoothly through a random height from 0 to 1 at each whole position.
fn bumps(x: F64, y: F64) -> F64 {
  (column, row) = (x.floor().to_int_clamped(), y.floor().to_int_clamped())
  upper = ease(height_at(column, row), height_at(column + 1, row), x - x.floor())
  lower = ease(height_at(column, row + 1), height_at(column + 1, row + 1), x - x.floor())
  ease(upper, lower, y - y.floor())
}

fn ease(from: F64, to: F64, t: F64) -> F64 { from + (to - from) * t * t * (3.0 - 2.0 * t) }

fn height_at(column: Int, row: Int) -> F64 {
  mixed = u32.wrap(column) *% 0x9e37_79b1 +% u32.wrap(row) *% 0x85eb_ca77
  F64(((mixed ^ (mixed >> 15)) *% 0x2c1b_3c6d) >> 24) / 255.0
}

pub fn bricks(x: Int, y: Int) -> Int {
  is_mortar = y.floor_mod(16) < 3 or (x + 16 * y.floor_div(16).floor_mod(2)).floor_mod(32) < 3
  if is_mortar { 190 } else { 80 }
}

pub fn tiles(x: Int, y: Int) -> Int {
  if x.floor_mod(20) < 2 or y.floor_mod(20) < 2 { 190 } else { 80 }
}

pub fn checks(x: Int, y: Int) -> Int {
  if (x.floor_div(12) + y.floor_div(12)).floor_mod(2) == 1 { 200 } else { 60 }
}

// A pattern as a value, for a test that's tried on several. Each test says which ones it takes.
pub type Ground =
  | terrain
  | fine_speckle
  | medium_speckle
  | coarse_speckle
  | slabs
  | gravel
  | shaded_tiles
  | harsh_checks
  | harsh_speckle
  | faint_dots

pub fn Ground.gray(self, x: Int, y: Int) -> Int {
  match self {
    :terrain => terrain(F64(x), F64(y)).to_int_clamped()
    :fine_speckle => fine_speckle(x, y)
    :medium_speckle => speckle(x, y, 3)
    :coarse_speckle => speckle(x, y, 7)
    :slabs => slabs(x, y)
    :gravel => gravel(x, y)
    :shaded_tiles => if x.floor_mod(12) < 2 or y.floor_mod(12) < 2 { 190 } else { 80 + x / 4 }
    :harsh_checks => 255 * (x.floor_div(2) + y.floor_div(2)).floor_mod(2)
    :harsh_speckle => 255 * (speckle(x, y, 5) / 128)
    :faint_dots => if speckle(x, y, 2) < 2 { 104 } else { 100 }
  }
}

// The same, but with the fractions of a gray level that the terrain has.
pub fn Ground.brightness(self, x: Int, y: Int) -> F64 {
  if self == :terrain { terrain(F64(x), F64(y)) } else { F64(@gray(x, y)) }
}

// Nothing repeats in these, so where a point went is never in doubt.
pub const irregular_grounds: [Ground; 4] = [
  :terrain,
  :fine_speckle,
  :medium_speckle,
  :coarse_speckle,
]

pub type IrregularGround = Ground where irregular_grounds.has(it)

// Some part of one of those.
pub data Scene { ground: IrregularGround, offset: (u16, u16) }

pub fn Scene.gray(self, x: Int, y: Int) -> Int { @ground.gray(x + @offset.0, y + @offset.1) }

// How much of the pixel at (x, y) is covered by a square whose top left corner is (left, top).
pub fn in_square(x: F64, y: F64, left: F64, top: F64, side: F64) -> F64 {
  overlap(x, left, left + side) * overlap(y, top, top + side)
}

fn overlap(center: F64, from: F64, to: F64) -> F64 {
  max(min(center + 0.5, to) - max(center - 0.5, from), 0.0)
}

// A pattern's value between whole places, to the nearest gray level.
pub fn blended(pattern: fn(Int, Int) -> Int, x: F64, y: F64) -> Int {
  (left, top) = (x.floor().to_int_clamped(), y.floor().to_int_clamped())
  gray = blend((u, v) => F64(pattern(left + u, top + v)), x - x.floor(), y - y.floor())
  (gray + 0.5).to_int_clamped()
}

// The value so far across and down a square, given those at its corners from (0, 0) to (1, 1).
pub fn blend(corner: fn(Int, Int) -> F64, across: F64, down: F64) -> F64 {
  upper = part_way(corner(0, 0), corner(1, 0), across)
  lower = part_way(corner(0, 1), corner(1, 1), across)
  part_way(upper, lower, down)
}

fn part_way(from: F64, to: F64, share: F64) -> F64 { from + (to - from) * share }
