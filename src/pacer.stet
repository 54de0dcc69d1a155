// Keeps the requests to one host under its limit.
//
// A host counts a request when it arrives, which may be long after it was sent. So a request is
// counted here from when it ends, by which time it has arrived. Then no delay in the network can
// bunch requests together at the host, as it could if they were counted when they were sent.
import rate_limit
import tasks
import ./ledger { Limit }

pub data Canceled {}

// It's unique because a copy would have an allowance of its own.
pub unique type Pacer {
  limit: rate_limit.WindowLimit,
  window: rate_limit.Window,
  pub readonly paused_until: MonotonicTime,
  pub readonly host_limit: ProofOnly<Limit>,          // the limit as it was given
  pub readonly ends: ProofOnly<List<MonotonicTime>>,  // when each request so far ended
}
  claim @limit.n == @host_limit.requests and @limit.per == counted_for(@host_limit)
  claim @window.is_well_formed(@limit)
  // The window has seen no time but those ends.
  claim @window.last_seen_micros() == micros(MonotonicTime.distant_past())
    or any end in @ends { @window.last_seen_micros() == micros(end) }
  // The window forgets no request too soon.
  claim every now: MonotonicTime {
    if @window.last_seen_micros() <= micros(now) {
      recent_count(@host_limit, @ends, now) <= @window.used_at(@limit, micros(now))
    }
  }
  // Nothing shortens a pause, changes the limit or forgets a request.
  claim every method {
    @paused_until >= old @paused_until
      and @host_limit == old @host_limit
      and (old @ends).is_prefix_of(@ends)
  }

pub fn Pacer.new(limit: Limit) -> Pacer {
  claim result.host_limit == limit

  // The extra hundredth allows for a host whose clock runs slower than ours.
  per = limit.period + limit.period / 100
  Pacer {
    limit: rate_limit.WindowLimit { n: limit.requests, per },
    window: rate_limit.Window.new(),
    paused_until: MonotonicTime.distant_past(),
    host_limit: proof_only(limit),
    ends: proof_only([]),
  }
}

// Waits until the host may be asked, and then calls `send`, which makes one request.
pub fn Pacer.in_turn<T>(edit self, send: fn() -> T) -> T {
  while @time_until_turn(read_clock()) is some(delay) {
    if tasks.sleep(delay) is not :woke { fail Canceled {} }
  }

  reply = send()
  @count_request(read_clock())
  reply
}

fn Pacer.count_request(edit self, end: MonotonicTime) {
  claim @ends == old @ends + [end] and @paused_until == old @paused_until

  spec before = @window
  if @window.try_take(@limit, end) is not :allowed {
    panic("the window had room, and time only frees more")
  }

  @ends = proof_only(@ends + [end])
  proof rate_limit.take_keeps_well_formed(before, @window, @limit, end, 1)
  prove every now: MonotonicTime {
    if @window.last_seen_micros() <= micros(now) {
      recent_count(@host_limit, @ends, now) <= @window.used_at(@limit, micros(now))
    }
  } by {
    rate_limit.take_counts_once(before, @window, @limit, end, 1, micros(now))
  }
}

// Gives no turn until `duration` has passed. It never shortens an earlier pause.
pub fn Pacer.pause(edit self, duration: Duration) {
  claim any read_clock returned now { @paused_until >= now + duration }

  @paused_until = max(@paused_until, read_clock() + duration)
}

// Returns none if a request may be sent now.
fn Pacer.time_until_turn(self, now: MonotonicTime) -> Duration? {
  claim if result is none { @allows_request(now) }

  if now < @paused_until { return @paused_until - now }
  if @window.remaining(@limit, now) == 0 { return @window.time_until_refill(@limit, now) }
  none
}

// Claims name this function, to tell our readings from those that the HTTP client takes.
fn read_clock() -> MonotonicTime {
  claim Clock.monotonic returned result

  Clock.monotonic()
}

// ## When a request may be sent

// The host hasn't asked for a pause that's still running, and has room for one more request. The
// prover doesn't know that the clock never goes back, so that's a condition of the second part.
pub spec fn Pacer.allows_request(self, now: MonotonicTime) -> Bool {
  @paused_until <= now
    and if every end in @ends { end <= now } {
      recent_count(@host_limit, @ends, now) < @host_limit.requests
    }
}

// How many of the requests that ended at these times still count against the limit.
spec fn recent_count(limit: Limit, ends: [MonotonicTime], now: MonotonicTime) -> Int {
  ends.count(end => now - end < counted_for(limit))
}

spec fn counted_for(limit: Limit) -> Duration { limit.period + limit.period / 100 }

// A time, as rate_limit's claims count it.
spec fn micros(at: MonotonicTime) -> Int {
  (at - MonotonicTime.distant_past()).micros() - (1 << 59)
}

// One request, as it really went. The host counts it when it arrives.
pub data Request { sent: MonotonicTime, arrived: MonotonicTime, ended: MonotonicTime }

// If each request is sent as `allows_request` says, the host never sees too many in any period,
// however long each takes to reach it.
pub proof fn host_is_never_flooded(limit: Limit, requests: [Request], start: MonotonicTime) {
  require every i, request in requests {
    earlier_ends = requests[..i].map(earlier => earlier.ended)
    request.sent <= request.arrived <= request.ended
      and recent_count(limit, earlier_ends, request.sent) < limit.requests
  }

  decreases requests.size

  claim requests.count(request => 0s <= request.arrived - start < limit.period) <= limit.requests

  if requests.size > 0 {
    host_is_never_flooded(limit, requests[..requests.size - 1], start)
  }
}
