// Long work ends early if a signal comes, or if other work beside it fails.
import tasks

pub data Canceled {}

// Work that never waits has to call this, or it wouldn't notice.
pub fn check() fails Canceled {
  _ = tasks.yield_now()
  if tasks.is_canceled() { fail Canceled {} }
}
