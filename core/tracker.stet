// Keeps numbered tracks from one frame to the next.

import ./follow { Reason }
import ./frame { Frame, Point }
import ./options { Options }
import ./pyramid { Pyramid }
import ./select
import ./spacing { Grid }

pub data Track {
  number: Int,       // Tracks are numbered from 1, in the order that they start.
  position: Point,   // Where it is in the latest frame.
  previous: Point?,  // Where it was in the frame before, or none if it's new.
  age: Int,          // How many frames it has been followed into, which is 0 if it's new.
}

// `track` is as it was in the last frame in which it was live.
pub data Ending { track: Track, reason: Reason }

// It can't be copied, since a copy would hand out the same numbers again.
pub unique type Tracker {
  pub readonly options: Options,

  // The tracks that are live in the latest frame, oldest first.
  pub readonly tracks: List<Track>,

  // How many tracks have ever started, which is also the highest number so far.
  pub readonly started: Int,

  // The last two frames. Each new one takes over the memory of the earlier.
  earlier: Pyramid,
  latest: Pyramid,
}

pub fn Tracker.new(options: Options = Options {}) -> Tracker {
  Tracker { options, tracks: [], started: 0, earlier: Pyramid.new(), latest: Pyramid.new() }
}

// Follows each live track into the next frame, and starts new ones wherever there's room. Returns
// the tracks that ended, oldest first.
pub fn Tracker.advance(edit self, frame: Frame) -> List<Ending> {
  is_same_size = @latest.has_size_of(frame)
  swap(edit @earlier, edit @latest)
  @latest.load(frame, @options.levels)

  var taken = Grid.new(frame.width, frame.height, @options.min_spacing)
  endings = if is_same_size { @follow_tracks(edit taken) } else { @end_all(:resized) }
  @start_tracks(frame, edit taken)
  endings
}

// Ends every live track, as at a cut or at the end of a video. The tracker can go on to more
// frames, and its numbers carry on from where they were.
pub fn Tracker.stop(edit self) -> List<Ending> { @end_all(:stopped) }

fn Tracker.end_all(edit self, reason: Reason) -> List<Ending> {
  endings = @tracks.map(track => Ending { track, reason })
  @tracks.clear()
  endings
}

// Adds the positions of the tracks that carry on to `taken`.
fn Tracker.follow_tracks(edit self, edit taken: Grid) -> List<Ending> {
  // Without this limit, a scene that keeps shrinking would pile up tracks without end. It's well
  // under the spacing, so that new neighbors don't end each other as soon as they move.
  elbow_room = F64(taken.max_distance) / 2.0

  var live = List<Track>(), endings = List<Ending>()
  for track in @tracks {
    match follow.follow(@earlier, @latest, track.position, @options) {
      :moved(position) if taken.is_clear(position, elbow_room) => {
        taken.add(position)
        live.push(Track { ..track, position, previous: track.position, age: track.age + 1 })
      }
      :moved(_) => endings.push(Ending { track, reason: :crowded })
      :lost(reason) => endings.push(Ending { track, reason })
    }
  }

  @tracks = live
  endings
}

fn Tracker.start_tracks(edit self, frame: Frame, edit taken: Grid) {
  for corner in select.fill(frame, @options.min_score, edit taken) {
    @started += 1
    @tracks.push(Track { number: @started, position: corner.position, previous: none, age: 0 })
  }
}
