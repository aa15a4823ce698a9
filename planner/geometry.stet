// Stretches of time, and rectangles on the screen.

pub const first_tick = -(1 << 61)
pub const last_tick = 1 << 61

// A time, in whatever unit the caller chooses. The range lets a length be added to any time.
pub type Tick = Int where first_tick <= it <= last_tick

// A distance on the screen. The range lets an area fit in an Int.
pub type Coordinate = Int where -(1 << 31) <= it <= 1 << 31
pub type Extent = Int where 0 <= it <= 1 << 31

// The ticks from `start` up to, but not including, `end`.
pub data Span { start: Tick, end: Tick } where start <= end

// The pixels from (x, y) up to, but not including, (x + width, y + height).
pub data Rect { x: Coordinate, y: Coordinate, width: Extent, height: Extent }

pub fn Span.length(self) -> Int { @end - @start }

pub fn Span.has(self, tick: Int) -> Bool { @start <= tick < @end }

pub fn Span.overlaps(self, other: Span) -> Bool {
  claim result == any tick: Tick { @has(tick) and other.has(tick) }

  first: Tick = max(@start, other.start)
  first < min(@end, other.end)
}

// Returns the ticks that are in both spans, or none if there aren't any.
pub fn Span.intersection(self, other: Span) -> Span? {
  claim (result is not none) == @overlaps(other)
  claim if result is some(both) {
    every tick: Tick { both.has(tick) == (@has(tick) and other.has(tick)) }
  }

  if not @overlaps(other) { return none }
  Span { start: max(@start, other.start), end: min(@end, other.end) }
}

// Each one ends by the time that the next starts.
pub spec fn are_in_sequence(times: [Span]) -> Bool {
  every j in 0..times.size {
    every i in 0..j { times[i].end <= times[j].start }
  }
}

pub spec fn overlaps_any(span: Span, times: [Span]) -> Bool {
  any time in times { span.overlaps(time) }
}

pub fn Rect.area(self) -> Int { @width * @height }

pub fn Rect.has(self, x: Int, y: Int) -> Bool { @x <= x < @x + @width and @y <= y < @y + @height }

// They may share edges.
internal fn Rect.is_inside(self, outer: Rect) -> Bool {
  outer.x <= @x
    and outer.y <= @y
    and @x + @width <= outer.x + outer.width
    and @y + @height <= outer.y + outer.height
}

// Rectangles that only touch don't overlap.
pub fn Rect.overlaps(self, other: Rect) -> Bool {
  claim result == any pixel: (Int, Int) { is_in_both(self, other, pixel) }

  prove if @intersection(other) is some(both) { is_in_both(self, other, (both.x, both.y)) }
  @intersection(other) is not none
}

spec fn is_in_both(a: Rect, b: Rect, pixel: (Int, Int)) -> Bool {
  a.has(pixel.0, pixel.1) and b.has(pixel.0, pixel.1)
}

// Returns the pixels that are in both rectangles, or none if there aren't any.
pub fn Rect.intersection(self, other: Rect) -> Rect? {
  claim every x: Int, y: Int {
    (result is some(both) and both.has(x, y)) == (@has(x, y) and other.has(x, y))
  }

  claim if result is some(both) { both.has(both.x, both.y) }

  x = max(@x, other.x)
  y = max(@y, other.y)
  width = min(@x + @width, other.x + other.width) - x
  height = min(@y + @height, other.y + other.height) - y
  if width <= 0 or height <= 0 { return none }
  Rect { x, y, width, height }
}
