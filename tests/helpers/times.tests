// A time that's `ms` into a test. It's an hour after time begins, so a first send follows a lull.
pub fn time(ms: Int) -> MonotonicTime { MonotonicTime.distant_past() + 1h + ms * 1ms }
