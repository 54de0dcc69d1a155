// Keeps the requests to one host under its limit and out of its back-offs, over all the runs that
// share a state folder.
import tasks
import unix { Process }
import ./ledger { Limit, Uptime }
import ./state { HostFiles }

// A request only begins once it's saved. So a killed run's may have ended this much later than its
// time limit alone would allow.
const slow_save_allowance = 1m

pub data Canceled {}

pub type Pacer {
  name: Text,
  pub readonly limit: Limit,
  pub readonly files: HostFiles,
  paused_until: MonotonicTime = MonotonicTime.distant_past(),  // This run's alone.
}

pub fn Pacer.new(name: Str, limit: Limit, files: HostFiles) -> Pacer {
  Pacer { name, limit, files }
}

// Waits until the host may be asked, and then calls `send`. That makes one request, within
// `time_limit`, and returns its reply and how long the host wants to be left alone. Both are
// returned from here, once that back-off has been saved.
pub fn Pacer.in_turn<T>(self, time_limit: Duration, send: fn() -> (T, Duration)) -> (T, Duration) {
  var delay = @paused_until - Clock.monotonic()
  loop {
    if delay > 0s and tasks.sleep(delay) is not :woke { fail Canceled {} }

    // The file stays open until the reply has been noted, since that may hold a back-off.
    var file = @files.open(), ledger = copy file.ledger
    ledger.catch_up(read_clock())
    if ledger.time_until_turn(@limit) is some(wait) {
      // Otherwise a dead run's request would be counted from each time that it's found.
      file.save(ledger)
      if ledger.back_off_left() is some(left) {
        Log.line(
          "host {@name} asked an earlier run to back off, which has {left.round_up(1s)} left"
        )
      }

      delay = wait
      continue
    }

    ledger.begin_request(@limit, time_limit + slow_save_allowance)
    file.save(ledger)

    // A canceled run begins no request. But one that's begun gets all of its own time limit, since
    // its reply may bring a back-off.
    if tasks.is_canceled() { fail Canceled {} }
    return tasks.uncanceled(forever, () => {
      (reply, back_off) = send()
      ledger.end_request(read_clock(), back_off)
      file.save(ledger)
      (reply, back_off)
    })
  }
}

// Gives this run no turn until `duration` has passed. It never shortens an earlier pause.
pub fn Pacer.pause(edit self, duration: Duration) {
  claim @paused_until >= old @paused_until
  claim any Clock.monotonic returned now { @paused_until >= now + duration }

  @paused_until = max(@paused_until, Clock.monotonic() + duration)
}

fn read_clock() -> Uptime {
  claim any Process.read_clock(which) returned nanos {
    which is :since_boot and result.micros() == nanos / 1000
  }

  1us * (Process.read_clock(:since_boot) / 1000)
}
