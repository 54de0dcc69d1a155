// What all the runs know of one host: the requests that count against its limit, and its back-off.
//
// A host counts a request when it arrives, which may be long after it was sent. So a request is
// counted here from its end, which is when it's answered or given up. Then no delay in the network
// can bunch requests together at the host, as it could if they were counted when they were sent.
import bytes { Bytes }
import json { Json }
import time

pub type RequestCount = Int where 1 <= it <= 1_000_000_000
pub type Period = time.Seconds where 0s < it <= 24h, "must be above 0, and at most a day"

// At most this many requests in any period of this length.
pub data Limit { requests: RequestCount, period: Period }
pub Limit is Json { period as "per_seconds" }

// The time since the machine started. Every run reads the same, and setting the date doesn't change
// it. The bound is all that the clock can show. Every other time in a ledger is on this clock too.
pub type Uptime = Duration where 0s <= it <= 2_600_000h

// Under a larger limit, requests that end close together share a batch. So there are never many
// more batches than this.
const max_batches = 64

// These requests count against the limit until then.
data Batch { until: Duration, requests: RequestCount }

// It's saved before the request is sent, in case its run is killed.
data OpenRequest { limit: Limit, latest_end: Duration }

pub type Ledger {
  pub readonly now: Uptime = 0s,  // when it was last brought up to date
  pub readonly back_off_end: Duration = 0s,
  batches: List<Batch> = [],
  open: OpenRequest? = none,
}

pub Ledger is Bytes { is_saved = true }

pub fn Ledger.new() -> Ledger { Ledger {} }

// Brings a ledger that was saved up to date. The caller has the host to itself, so a request that's
// still open is one whose run has died.
pub fn Ledger.catch_up(edit self, now: Uptime) {
  if now < @now { @restart_clock() }
  @now = now
  if @open is some(request) { @close(min(now, request.latest_end)) }
  @batches.retain(batch => now < batch.until)
}

// The machine has been restarted. We can't tell how long it was off, so that time doesn't count.
fn Ledger.restart_clock(edit self) {
  @back_off_end -= @now
  for edit batch in @batches { batch.until -= @now }
  if edit @open is some(request) { request.latest_end -= @now }
  @now = 0s
}

pub fn Ledger.back_off_left(self) -> Duration? {
  if @now < @back_off_end { @back_off_end - @now } else { none }
}

// Returns none if a request may be sent now, and otherwise how long to wait before looking again.
pub fn Ledger.time_until_turn(self, limit: Limit) -> Duration? {
  if @back_off_left() is some(left) { return left }
  if @batches.sum(batch => Int(batch.requests)) < limit.requests { return none }
  first = @batches.min_by(batch => batch.until) else panic("a limit is at least 1")
  first.until - @now
}

// The request will be over within `time_limit`.
pub fn Ledger.begin_request(edit self, limit: Limit, time_limit: Duration) {
  @open = OpenRequest { limit, latest_end: @now + time_limit }
}

pub fn Ledger.end_request(edit self, now: Uptime, back_off: Duration) {
  @now = now
  @back_off_end = max(@back_off_end, now + back_off)
  @close(now)
}

fn Ledger.close(edit self, end: Duration) {
  request = @open.take() else panic("a request is open")
  until = request.limit.counts_until(end)
  if edit @batches.first_where(batch => batch.until == until) is some(batch) {
    batch.requests += 1
  } else {
    @batches.push(Batch { until, requests: 1 })
  }
}

fn Limit.counts_until(self, end: Duration) -> Duration {
  // The extra hundredth allows for a host whose clock runs slower than ours.
  until = end + @period + @period / 100
  if @requests <= max_batches { until } else { until.round_up(@period / max_batches + 1us) }
}
