// Numbers the requests that would change what's live, in the order that they arrive. A check can
// take seconds, so they may finish in another.

// Only numbers from one run of the server can be compared, so none is saved.
pub data Arrival { number: Int }

pub locked type Counter { count: Int = 0 }

pub fn Counter.new() -> Counter { Counter {} }

pub fn Counter.next(edit self) -> Arrival {
  @count += 1
  Arrival { number: @count }
}

// Call `next` before anything in the handler that could wait.
pub locked port Arrivals = Counter { next }
