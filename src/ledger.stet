// What all the runs know of one host: the requests that count against its limit, and its back-off.
//
// A host counts a request when it arrives, which may be long after it was sent. So a request is
// counted here from its end, which is when it's answered or given up. Then no delay in the network
// can bunch requests together at the host, as it could if they were counted when they were sent.
import bytes { Bytes }
import json { Json }
import time

pub type RequestCount = Int where 1 <= it <= 1_000_000_000
pub type Period = time.Seconds where 0s < it <= 24h, "must be above 0, and at most a day"

// At most this many requests in any period of this length.
pub data Limit { requests: RequestCount, period: Period }
pub Limit is Json { period as "per_seconds" }

// The time since the machine started. Every run reads the same, and setting the date doesn't change
// it. The bound is all that the clock can show. Every other time in a ledger is on this clock too.
pub type Uptime = Duration where 0s <= it <= 2_600_000h

// Under a larger limit, requests that end close together share a batch. So there are never many
// more batches than this.
const max_batches = 64

// These requests count against the limit until then.
data Batch { until: Duration, requests: RequestCount }

// It's saved before the request is sent, in case its run is killed.
data OpenRequest { limit: Limit, latest_end: Duration }

pub type Ledger {
  pub readonly now: Uptime = 0s,  // when it was last brought up to date
  pub readonly back_off_end: Duration = 0s,
  batches: List<Batch> = [],
  open: OpenRequest? = none,
}

pub Ledger is Bytes { is_saved = true }

pub fn Ledger.new() -> Ledger { Ledger {} }

// Brings a ledger that was saved up to date. The caller has the host to itself, so a request that's
// still open is one whose run has died.
pub fn Ledger.catch_up(edit self, now: Uptime) {
  claim @now == now and @follows(old self)

  if now < @now { @restart_clock() }
  @now = now
  if @open is some(request) { @close(min(now, request.latest_end)) }
  @batches.retain(batch => now < batch.until)
}

// The machine has been restarted. We can't tell how long it was off, so that time doesn't count.
fn Ledger.restart_clock(edit self) {
  @back_off_end -= @now
  for edit batch in @batches { batch.until -= @now }
  if edit @open is some(request) { request.latest_end -= @now }
  @now = 0s
}

pub fn Ledger.back_off_left(self) -> Duration? {
  if @now < @back_off_end { @back_off_end - @now } else { none }
}

// Returns none if a request may be sent now, and otherwise how long to wait before looking again.
pub fn Ledger.time_until_turn(self, limit: Limit) -> Duration? {
  claim (result is none) == @allows_request(limit)

  if @back_off_left() is some(left) { return left }
  if @batches.sum(batch => Int(batch.requests)) < limit.requests { return none }
  first = @batches.min_by(batch => batch.until) else panic("a limit is at least 1")
  first.until - @now
}

// The request will be over within `time_limit`.
pub fn Ledger.begin_request(edit self, limit: Limit, time_limit: Duration) {
  @open = OpenRequest { limit, latest_end: @now + time_limit }
}

pub fn Ledger.end_request(edit self, now: Uptime, back_off: Duration) {
  claim @now == now and @follows(old self) and @back_off_end >= now + back_off

  @now = now
  @back_off_end = max(@back_off_end, now + back_off)
  @close(now)
}

fn Ledger.close(edit self, end: Duration) {
  request = @open.take() else panic("a request is open")
  until = request.limit.counts_until(end)
  if edit @batches.first_where(batch => batch.until == until) is some(batch) {
    batch.requests += 1
  } else {
    @batches.push(Batch { until, requests: 1 })
  }
}

fn Limit.counts_until(self, end: Duration) -> Duration {
  // The extra hundredth allows for a host whose clock runs slower than ours.
  until = end + @period + @period / 100
  if @requests <= max_batches { until } else { until.round_up(@period / max_batches + 1us) }
}

// ## When a request may be sent

pub spec fn Ledger.allows_request(self, limit: Limit) -> Bool {
  @back_off_end <= @now and @batches.sum(batch => Int(batch.requests)) < limit.requests
}

pub spec fn Ledger.has_open_request(self, limit: Limit, time_limit: Duration) -> Bool {
  @open is some(request) and request.limit == limit and request.latest_end >= @now + time_limit
}

// It has forgotten nothing: not the back-off, any request that still counts, or one that was open.
// If the machine has been restarted, the earlier ledger's time stands for 0.
pub spec fn Ledger.follows(self, earlier: Ledger) -> Bool {
  shift = if @now < earlier.now { earlier.now.micros() } else { 0 }
  @back_off_end.micros() + shift >= earlier.back_off_end.micros() and every at: Uptime {
    if @now <= at {
      @counted_at(at.micros())
        >= earlier.counted_at(at.micros() + shift)
          + earlier.open_at(at.micros() + shift, @now.micros() + shift)
    }
  }
}

// The times from here on are in microseconds.
spec fn Ledger.counted_at(self, at: Int) -> Int {
  @batches.sum(batch => if at < batch.until.micros() { Int(batch.requests) } else { 0 })
}

// 1 if there's an open request that would still count, had it ended as late as it could.
spec fn Ledger.open_at(self, at: Int, over_by: Int) -> Int {
  request = @open else return 0
  period = request.limit.period.micros()
  if at < min(over_by, request.latest_end.micros()) + period + period / 100 { 1 } else { 0 }
}

// A ledger that was saved. If it has an open request, the host got that at `arrived`.
pub data Save { ledger: Ledger, arrived: Uptime }

// These are all the saves of a host's ledger since the machine started, whichever runs made them.
// A request arrives before the next save, and within its time limit.
spec fn is_history(limit: Limit, saves: [Save]) -> Bool {
  (every save in saves {
    if save.ledger.open is some(request) {
      request.limit == limit
        and save.ledger.allows_request(limit)
        and save.ledger.now <= save.arrived <= request.latest_end
    }
  })
    and every i in 1..saves.size {
      (earlier, later) = (saves[i - 1], saves[i].ledger)
      later.follows(earlier.ledger) and earlier.ledger.now <= earlier.arrived <= later.now
    }
}

spec fn arrivals(saves: [Save], from: Int, until: Int) -> Int {
  saves.count(save => save.ledger.open is not none and from < save.arrived.micros() <= until)
}

// The host never sees too many requests in any period, however long each takes to reach it.
pub proof fn host_is_never_flooded(limit: Limit, saves: [Save], start: Int) {
  require is_history(limit, saves)
  decreases saves.size
  claim arrivals(saves, start, start + limit.period.micros()) <= limit.requests

  if saves.last() is some(latest) {
    host_is_never_flooded(limit, saves[..saves.size - 1], start)
    recent_arrivals_are_counted(limit, saves, latest.ledger.now, start)
  }
}

proof fn recent_arrivals_are_counted(limit: Limit, saves: [Save], at: Uptime, start: Int) {
  require is_history(limit, saves), saves.size > 0, saves[saves.size - 1].ledger.now <= at
  decreases saves.size
  claim if at.micros() <= start + limit.period.micros() {
    arrivals(saves[..saves.size - 1], start, start + limit.period.micros())
      <= saves[saves.size - 1].ledger.counted_at(at.micros())
  }

  if saves.size > 1 {
    recent_arrivals_are_counted(limit, saves[..saves.size - 1], at, start)
  }
}
