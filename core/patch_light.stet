// Compares a patch with a level that may be in another light.

part of patch

// The errors' totals but for the squares, once the level's samples are scaled to the patch's light.
inline fn Patch.errors_in_own_light(self, level: Level, spot: Spot) -> Totals {
  spec seen = spot.in_level(level)
  require spot.is_near(level)
  claim never panics
  claim identical(result.by_across(), @square.scaled_error(seen, :across(@square)))
  claim identical(result.by_down(), @square.scaled_error(seen, :down(@square)))
  claim identical(result.sum(), @square.scaled_error(seen, :one))

  own = @totals_of(@brightness, @square)
  other = @totals_of(samples(level, spot), proof_only(seen))
  contrast = (own.spread() / other.spread()).sqrt()
  gain = gain_for(contrast, (own.sum() - black) / (other.sum() - black))
  Totals {
    vector: [
      own.by_across() - gain * other.by_across(),
      own.by_down() - gain * other.by_down(),
      own.sum() - gain * other.sum(),
      0.0,
    ],
  }
}

// The sum of a black window's samples.
const black = -4096.0 * rows.area

// The most that the two ratios below can differ by, in a change of light. Video's black is 16, so
// halving the light on a gray of 48 already makes them differ by a third. A narrow limit also loses
// tracks on soft scenes.
const max_disparity = 1.4

// These are the ratios of two windows' contrasts, and of their mean brightnesses. A change of light
// scales both, though the second by less if black isn't 0. Making up for any other difference in
// contrast would let more look-alikes track back.
inline fn gain_for(contrast: F64, light: F64) -> F64 {
  if not (light / max_disparity < contrast < light * max_disparity) { return 1.0 }
  min(max(contrast, min(light * light, 1.0)), max(light * light, 1.0))
}

inline fn Patch.totals_of(self, window: [Rows; depth], of: ProofOnly<Square>) -> Totals {
  spec plane = Plane.brightness(of)
  proved require every v in 0..depth { holds(window[v], plane, v) }
  claim never panics
  claim is_dot(result.by_across(), plane, :across(@square))
    and is_dot(result.by_down(), plane, :down(@square))
  claim is_dot(result.sum(), plane, :one) and is_dot(result.squares(), plane, plane)

  var by_across = no_sums, by_down = no_sums, sum = no_sums, squares = no_sums
  for v in 0..depth {
    invariant are_sums(by_across, plane, :across(@square), v)
    invariant are_sums(by_down, plane, :down(@square), v)
    invariant are_sums(sum, plane, :one, v) and are_sums(squares, plane, plane, v)

    add_products(edit by_across, window[v], @across[v])
    add_products(edit by_down, window[v], @down[v])
    add_products(edit sum, window[v], ones)
    add_products(edit squares, window[v], window[v])
  }

  Totals { vector: totals(by_across, by_down, sum, squares) }
}
