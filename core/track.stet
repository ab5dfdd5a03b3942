// What a caller is told about a track.

import ./frame { Point }

pub data Track {
  number: Int,       // Tracks are numbered from 1, in the order that they start.
  position: Point,   // Where it is in the latest frame.
  previous: Point?,  // Where it was in the frame before, or none if it's new.
  age: Int,          // How many frames it has been followed into, which is 0 if it's new.

  // Whether the scene's motion takes `previous` to near `position`.
  agreement: Agreement = :unjudged,
}

// Whether a track moved with the scene. It's `unjudged` if it's new, or there's no motion.
pub type Agreement = agrees | disagrees | unjudged

// `track` is as it was in the last frame in which it was live.
pub data Ending { track: Track, reason: Reason }

// Why a track ended.
pub type Reason =
  | left_frame     // It came within 7.5 pixels of the border, or went past it.
  | featureless    // What's around it had become too flat, or just an edge.
  | failed_return  // Tracking it backward didn't lead to near where it started.
  | changed        // It doesn't look as it did, as when something covers it or the light jumps.
  | crowded        // It came closer to an older track than half the minimum spacing.
  | resized        // The frames changed size.
  | stopped        // The caller ended it.
  | masked         // It's in an area that the caller has marked.
