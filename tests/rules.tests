// Checks the rules in NOTES.md over whole videos, by what a caller sees.

import corners { Agreement, Area, Ending, Motion, Options, Point, Track, Tracker }
import ../core/tracker as real { hints_of, origins_of }
import ./kit/patterns { cover, terrain }
import ./kit/pictures { Picture, draw }
import ./plain/flow { no_shift }
import ./plain/tracker as plain { distance, is_in_an_area }
import ./plain/window { levels_of }

type Pixels = Int where -12 <= it <= 12

type Event =
  | pan(Pixels, Pixels)
  | zoom_out
  | cover
  | cut
  | resize
  | stop
  | mark(Pixels, Pixels)
  | lift

type Events = List<Event> where it.size <= 6
type Spacing = Int where 4 <= it <= 30

data Camera {
  x: F64 = 0.0,
  y: F64 = 0.0,
  zoom: F64 = 1.0,
  width: Int = 80,
  is_covered: Bool = false,
}

fn Camera.shoot(self) -> Picture {
  draw(@width, 64, (x, y) => {
    if @is_covered and x > 40.0 { 15.0 } else { terrain(@x + x * @zoom, @y + y * @zoom) }
  })
}

fn Camera.apply(edit self, event: Event) {
  match event {
    :pan(across, down) => (@x, @y) = (@x + 0.7 * F64(across), @y + 0.7 * F64(down))
    :zoom_out => @zoom *= 1.08
    :cover => @is_covered = not @is_covered
    :cut => @x += 1000.0
    :resize => @width = 150 - @width
    :stop | :mark(_, _) | :lift => {}
  }
}

// What a caller who keeps its own books would know.
data Books { live: List<Track> = [], seen: Set<Int> = Set() }

fn Books.record(edit self, tracks: [Track], endings: [Ending]) {
  for track in @live {
    expect tracks.count(t => t.number == track.number) + endings.count(e => e.track == track) == 1
  }

  for ending in endings { expect @live.has(ending.track) }
  for track in tracks {
    if @live.first_where(t => t.number == track.number) is some(was) {
      expect track.previous == was.position and track.age == was.age + 1
    } else {
      expect not @seen.has(track.number) and track.previous is none and track.age == 0
      @seen.add(track.number)
    }
  }

  @live = copy tracks
}

// Between frames, tracks can end, but none starts, moves or ages.
fn Books.record_endings(edit self, tracks: [Track], endings: [Ending]) {
  left = @live.filter(was => not endings.any(ending => ending.track == was))
  expect tracks.map(track => Track { ..track, agreement: :unjudged })
    == left.map(was => Track { ..was, agreement: :unjudged })
  @live = copy tracks
}

fn expect_returns(
  tracks: [Track],
  earlier: Picture,
  later: Picture,
  origins: Map<Int, Point>,
  motions: [Motion],
) {
  (before, after) = (levels_of(earlier, 5), levels_of(later, 5))
  for track in tracks {
    start = track.previous else continue

    // The search back has the hint of the try that found the track. A first try has none, and is
    // from where the track's look pulled it.
    pulled = origins.get(track.number) else panic("it was live")
    expect distance(pulled, start) < 0.22
    tries = [(pulled, no_shift)] + motions.map(motion => (start, plain.whole_shift(motion, start)))
    expect tries.any(((origin, hint)) => {
      flow.search(before, after, origin, hint) == :found(track.position)
        and flow.search(after, before, track.position, hint.times(-1.0)) is :found(back)
        and distance(back, start) <= 0.5
    })
  }
}

fn expect_judged_rightly(tracker: Tracker, count_before: Int) {
  for track in tracker.tracks {
    expected: Agreement = if tracker.motion is some(motion) and track.age > 0 {
      if plain.miss(motion, track) <= 1.0 { :agrees } else { :disagrees }
    } else {
      :unjudged
    }

    expect track.agreement == expected
  }

  count = tracker.tracks.count(track => track.agreement == :agrees)
  expect tracker.motion is none or (count >= 8 and 4 * count >= count_before)
}

fn expect_spaced_and_full(tracks: [Track], picture: Picture, spacing: F64, mask: [Area]) {
  for track in tracks {
    least = if track.age == 0 { spacing } else { spacing / 2.0 }
    expect tracks.count(other => distance(other.position, track.position) < least) == 1
  }

  for (x, y) in plain.corners_strongest_first(picture, 9.0) {
    corner = Point { x: F64(x), y: F64(y) }
    expect is_in_an_area(corner, mask)
      or tracks.any(track => distance(track.position, corner) < spacing)
  }
}

// The areas that an event gives, if it gives any.
fn Event.mask(self) -> List<Area>? {
  match self {
    :mark(x, y) => some([Area { left: 30 + 2 * x, top: 20 + 2 * y, right: 200, bottom: 50 + y }])
    :lift => some([])
    else => none
  }
}

fn play(events: [Event], spacing: Spacing) {
  var tracker = Tracker.new(Options { min_spacing: spacing })
  var camera = Camera {}, books = Books {}, earlier = camera.shoot()
  var mask = List<Area>(), count_before = 0
  for event in [Event.stop] + events {
    if event == :stop {
      endings = tracker.stop()
      books.record(tracker.tracks, endings)
      expect tracker.motion is none
    }

    if event.mask() is some(areas) {
      mask = copy areas
      endings = tracker.set_mask(mask)
      expect endings.map(ending => ending.track)
        == books.live.filter(track => is_in_an_area(track.position, mask))
      expect_judged_rightly(tracker, count_before)
      books.record_endings(tracker.tracks, endings)
    }

    camera.apply(event)
    (picture, origins) = (camera.shoot(), origins_of(tracker))
    endings = tracker.advance(picture.frame())
    count_before = books.live.size
    expect_judged_rightly(tracker, count_before)
    expect not tracker.tracks.any(track => is_in_an_area(track.position, mask))
    books.record(tracker.tracks, endings)
    expect_returns(tracker.tracks, earlier, picture, origins, hints_of(tracker))
    expect_spaced_and_full(tracker.tracks, picture, F64(spacing), mask)
    earlier = picture
  }

  expect books.seen.size == tracker.started
}

test "the rules hold through any video" (events: Events, spacing: Spacing) {
  set_time_limit(300s)
  play(events, spacing)
}

test "the rules hold through every kind of event" {
  play([:pan(5, -3), :cover, :zoom_out, :cover, :cut, :pan(-12, 12), :resize, :stop, :pan(1, 1)], 8)
}

test "the rules hold as areas come and go among the other events" {
  play([:pan(1, 1), :mark(3, 0), :pan(9, 2), :mark(-12, -6), :resize, :stop, :pan(4, 4), :lift], 8)
}
