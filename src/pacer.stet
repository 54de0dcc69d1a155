// Keeps the requests to one host under its limit.
//
// A host counts a request when it arrives, which may be long after it was sent. So a request is
// counted here from when it ends, by which time it has arrived. Then no delay in the network can
// bunch requests together at the host, as it could if they were counted when they were sent.
import json { Json }
import rate_limit
import tasks
import time

// The upper bounds are there to keep a limit within what a rate_limit.Window can count.
pub type RequestCount = Int where 1 <= it <= 1_000_000_000
pub type Period = time.Seconds where 0s < it <= 24h, "must be above 0, and at most a day"

// At most this many requests in any period of this length.
pub data Limit { requests: RequestCount, period: Period }
pub Limit is Json { period as "per_seconds" }

pub data Canceled {}

// It's unique because a copy would have an allowance of its own.
pub unique type Pacer {
  limit: rate_limit.WindowLimit,
  window: rate_limit.Window,
  paused_until: MonotonicTime,
}

pub fn Pacer.new(limit: Limit) -> Pacer {
  // The extra hundredth allows for a host whose clock runs slower than ours.
  per = limit.period + limit.period / 100
  Pacer {
    limit: rate_limit.WindowLimit { n: limit.requests, per },
    window: rate_limit.Window.new(),
    paused_until: MonotonicTime.distant_past(),
  }
}

// Waits until the host may be asked, and then calls `send`, which makes one request.
pub fn Pacer.in_turn<T>(edit self, send: fn() -> T) -> T {
  while @time_until_turn(Clock.monotonic()) is some(delay) {
    if tasks.sleep(delay) is not :woke { fail Canceled {} }
  }

  reply = send()
  if @window.try_take(@limit, Clock.monotonic()) is not :allowed {
    panic("the window had room, and time only frees more")
  }

  reply
}

// Gives no turn until `duration` has passed. It never shortens an earlier pause.
pub fn Pacer.pause(edit self, duration: Duration) {
  @paused_until = max(@paused_until, Clock.monotonic() + duration)
}

// Returns none if a request may be sent now.
fn Pacer.time_until_turn(self, now: MonotonicTime) -> Duration? {
  if now < @paused_until { return @paused_until - now }
  if @window.remaining(@limit, now) == 0 { return @window.time_until_refill(@limit, now) }
  none
}
