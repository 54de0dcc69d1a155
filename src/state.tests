import system { FakeDisk }
import tasks
import ./ledger { Limit }

with Fs, Disk, FileInfo, FileControl = FakeDisk.new()

fn open(address: Str) -> LedgerFile { HostFiles(".", address).open() }

fn save(address: Str, ledger: Ledger) {
  var file = open(address)
  file.save(ledger)
}

fn sample() -> Ledger {
  var ledger = Ledger()
  ledger.begin_request(Limit { requests: 2, period: 10s }, 2m)
  ledger.end_request(5s, 30s)
  ledger
}

test "a ledger is read back, for its own host alone" (ledger: Ledger) {
  save("t1:80", ledger)
  expect open("t1:80").ledger == ledger
  expect open("t1:81").ledger == Ledger()
}

test "any address can have a ledger" {
  name = each("::1", "a".repeat(196), "a".repeat(253))
  save("{name}:443", sample())
  expect open("{name}:443").ledger == sample()
  expect open("{name}:444").ledger == Ledger()
}

test "a ledger that's cut short, changed or added to is damaged" {
  saved = encode(sample())
  for at in 0..saved.size {
    var changed = copy saved
    changed[at] ^= 1
    for damaged in [changed, copy saved[..at], saved + saved[..=at]] {
      io.save("t1:80.ledger", damaged)
      expect open("t1:80") fails Damaged { .. }
    }
  }
}

test "an open ledger keeps others waiting, for that host alone" {
  start = Clock.monotonic()
  addresses = ["t1:80", "t1:80", "t2:80"]
  waits = tasks.map(addresses, address => {
    _file = open(address)
    waited = Clock.monotonic() - start
    _ = tasks.sleep(3s)
    waited.seconds()
  })

  expect waits[..2].sorted() == [0, 3] and waits[2] == 0
}
