// The motions that lost tracks were sought again by, in the latest frame.
pub fn hints_of(tracker: Tracker) -> List<Motion> { tracker.retries.map(retry => retry.hint) }
