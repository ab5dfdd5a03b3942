// The steps that show that the sliding sums are those of each pixel's window.

part of score

// The gradients are those of the five rows above `next_row`, and the columns add them up.
spec fn Scorer.is_sliding_over(self, frame: Frame) -> Bool {
  @next_row >= 1
    and @gradients.size == window
    and @columns.xx.size == frame.width
    and @columns.xy.size == frame.width
    and @columns.yy.size == frame.width
    and (every at, gradients in @gradients {
      gradients.are_of_row(frame, row_kept_at(at, @next_row))
    })
    and every x in 1..frame.width - 1 { @columns.are_around(frame, x, @next_row - 3) }
}

spec fn row_kept_at(at: Int, next_row: Int) -> Int {
  oldest = next_row % window
  next_row + at - oldest - if at >= oldest { window } else { 0 }
}

spec fn Gradients.are_of_row(self, frame: Frame, y: Int) -> Bool {
  @x.size == frame.width and @y.size == frame.width and every x in 1..frame.width - 1 {
    @x[x] == gradient_from(frame, :across, x, y, 1)
      and @y[x] == gradient_from(frame, :down, x, y, 1)
  }
}

spec fn Columns.are_around(self, frame: Frame, x: Int, y: Int) -> Bool {
  0 <= x < min(@xx.size, min(@xy.size, @yy.size))
    and @xx[x] == column_from(frame, :across, :across, x, y, 1)
    and @xy[x] == column_from(frame, :across, :down, x, y, 1)
    and @yy[x] == column_from(frame, :down, :down, x, y, 1)
}

spec fn is_unless_wrapped(sum: i32, exact: Int) -> Bool {
  if -1 << 31 <= exact < 1 << 31 { sum == exact } else { true }
}
