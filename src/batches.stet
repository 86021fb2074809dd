// A batch is a request that saves several slots or bookings, as a term or a course does.
import error
import server/slots

// A batch's body.
pub trait Batch {
  // How many are saved, if the request succeeds.
  readonly count(self) -> Int
}

// If thousands of batches ran at once, most would time out while they retried after conflicts.
const most_at_once = 256

// The library gives up on a request after this long anyway.
const longest_wait_to_start = 30s

pub fn throttle<R>(batch: fn() -> R fails error.Error) -> R {
  slots.run_when_free("batches", () => most_at_once, longest_wait_to_start, batch)
    else fail error.unavailable("Too many terms and courses are being saved.")
}
