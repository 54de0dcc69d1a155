# Reviews

## 2027-01-07, at ed60460
One small bug, which refuses a good run. No wrong map or summary was found, and no broken limit or back-off outside the gaps below.

### What was tried
All of it was on the built program, over real sockets.
- 300 random lots on three hosts, with copies, gaps and skips, as maps and as summaries, against a model written for this review.
- 180 broken or odd replies that carry a `Retry-After`, ended by a close or a reset, with `--skip-unreadable`. Also damaged JSON, extreme numbers, odd lot ids and URLs, HTTPS, and the edges of `min_yield`.
- Up to 40 runs at once, and up to 300 hosts. Runs that are killed or suspended, a ledger cut at every byte, a state folder that's removed during a run or reached through a link, and output that's closed or full.
- 25 wafers of 100,000 dies in two passes (5 s, 0.5 GB), a pass of 6.8 million dies (7 s, 2.3 GB), and 3,000 passes (12 s).

### Bugs
**1. A hosts file that's inside the state folder is refused as unreadable.**
- **Input:** a valid hosts.json and product.json in the current folder, healthy hosts, and `tmp/main L1 --hosts hosts.json --product product.json --state .`
- **The right answer:** the map, and exit code 0. README.md lets `--state` name any folder, and keeps code 2 for a mistake in the command line or the files, or a folder that can't be used. There's none here. A team that shares a state folder could well keep its hosts file there.
- **What it did:** it asked no host, printed no result, and exited with 2. Neither line of the message mentions the state folder:

  ```text
  Limits: denied a read of "hosts.json", which can't be a config, since the program may edit it
  collect-passes: "hosts.json" can't be read: access is denied
  ```

  It's the same with `--hosts shared/cfg/hosts.json --state shared`, and with a hosts file in the default state folder, even if `--state` names another. A product file in the state folder is read as usual.

### For the owner to decide
Each of these was seen, and could hurt a user. README.md or NOTES.md names 1 to 7.
1. **A missing last pass can let a bad wafer ship.** Pass 1 gives every die a good, retestable bin, and pass 2, on another host, fails them all. With both hosts, `--summary` holds the wafer at a yield of 0.00. With the second left out of the hosts file, it shows 100.00 and exits with 0, without a warning.
2. **A back-off in a broken reply doesn't hold for the next run,** despite rule 5. After a 429 with `Retry-After: 30` whose headers were cut off, the run failed, and the next asked that host 0.03 s later. It's the same after a 302 whose headers are whole and whose body breaks off, which README.md's limits don't name. And after Ctrl-C during the body of a 429 with `Retry-After: 600`, the next run asked at once.
3. **A back-off in headers that stall, or on a 1xx, isn't kept.** With `Retry-After: 600` in stalled headers, the same run asked again after 121 s.
4. **`--skip-unreadable` can still end with no result** (both open questions in NOTES.md). One pass that no host can send costs all of the lot's wafers. And after one reply with cut-off headers, a healthy host's other passes are skipped unasked, so the run fails if the archive lacks one of them.
5. **One bad host can hold a run up for long, though the archive has every pass.** With `--skip-unreadable`, a host that answered 500 for each of 25 passes took 176 s. A timestamp sent by mistake as `Retry-After: 1799337600` is a wait of 31 years, for later runs too, until the ledger is deleted.
6. **A run that's suspended during a request stops every other run for that host.** The next run was still waiting after 190 s.
7. **A host can get more than its limit.** Listed as both `localhost` and `127.0.0.1`, with 2 requests in 3 s, it got 4 at once. After a hosts file was corrected from 4 in 0.5 s to 4 in 60 s, the next run brought it to 8 within a second.
8. **A run that waits for another's slow reply gives bad advice.** Behind a healthy reply that took 12 s, it printed `waiting for the lock on …: end the run that has it`, and went on about WASI and a file to remove. Both runs then succeeded. Ending the other run could lose a back-off, as in 2.
9. **An HTTPS host that sends no length may never be readable.** Python's http.server with no `Content-Length` works over HTTP. Over HTTPS, where it closes without TLS's closing alert, each whole reply is refused, and the run exits with 1 after four tries. HTTP's standard allows that, but the message says to `set Request.allow_close_delimited`, which a user can't do.
10. **A skip leaves no trace if standard error can't be written.** With `2>/dev/full`, the run skips passes and exits with 0. Its map is right.

## 2027-01-07, a second review, at bae316c
One more small bug, which ends a run that should wait and go on. The first review's bug is still there.

### What was tried
This looked where the first review didn't, on the built program and over real sockets.
- 72 replies with a `Retry-After` whose bodies stall or drip until the timeout, break off or run to 20 MiB, over HTTP and HTTPS. Each back-off held, for that run and the next. Also 36 ways to write the header.
- Runs that are suspended past the timeout, signaled, killed during HTTPS or stopped by a paused terminal. A run that fails while another host is slow or locked, a ledger that can't be saved, and runs that compete for a host.
- 45 odd replies, such as repeated keys, other encodings, trailers and interim replies. Also 18 spellings of a URL.
- Input files from pipes and links, or removed during a run, and odd paths and values of `HOME` and `XDG_STATE_HOME`.
- Passes of 300,000 dies in patterns that could slow a hash or a sort, and replies in 1-byte chunks. None took 2 s.

A state folder that several users share, and a real restart of the machine, weren't tried.

### Bugs
**1. A reply with a `Retry-After` isn't tried again if it holds the wrong pass.**
- **Input:** t1 lists passes 1 and 2 of wafer 1. It answers the first request for pass 2 with a 200, `Retry-After: 2` and its pass 1, as a busy host or a proxy might repeat its last reply. It would answer the next request properly.
- **The right answer:** wait 2 s, ask again, print the map and exit with 0. NOTES.md says that "an unusable reply with a `Retry-After` is a back-off, unless it's a redirect, a 404 or too large", and a back-off gets 20 tries. The program does just that if the same reply's body is `{"error":"busy"}`.
- **What it did:** it announced the wait, gave up at once after that one try, printed no result and exited with 1:

  ```text
  host t1 asks us to wait 2s
  collect-passes: host t1: can't get pass 2 of wafer 1: it sent pass 1 of wafer 1 in lot L1
  ```

  With `--skip-unreadable`, it skips the pass after one try, and exits with 1 if no other host has it.

### For the owner to decide
Each of these was seen, and could hurt a user. README.md or NOTES.md names the gap or the rule behind 1, 3, 4 and 6.
1. **A 200 that says it isn't the whole answer can let a bad wafer ship.** In each of these, `--summary` showed a yield of 100.00 and exited with 0, where the whole answer holds the wafer for `low_yield`:
   - A list of passes has `"next": "/lots/L1/passes?page=2"`, and the last pass is on that page. The true yield is 0.00.
   - A busy host sends `{"passes": []}` with `Retry-After: 2`. The wait is announced, but the list is believed. The true yield is 0.00.
   - A pass has half of its dies and `"complete": false`, and the product has no `dies_per_wafer`. The true yield is 50.00.
2. **There are two more ways to miss a last pass without a warning.** Each showed 100.00 for a true yield of 0.00, and exited with 0.
   - With `--hosts a.json --hosts b.json`, the first file is ignored, and its hosts are never asked.
   - A pass is moved from a tester to the archive during a run, after the archive's list has come and while the tester is backing off.
3. **One host's failure can lose another's back-off,** despite rule 5, and README.md's limits don't say so. t2 answers 404, while t1 takes 7 s to send a 429 with `Retry-After: 600`. The next run asked t1 about 1 s after that 429. If just the 429's body was slow, it asked after 65 s. The failed run also printed `cleanup failed: the cleanup of a call to as_cleanup may not have finished`, which a user can't act on.
4. **A run with a lower limit can be shut out, and says nothing.** One run had 5 requests in 3 s, and a long lot. Another had 2 in 3 s, and needed just two requests. It sent none in 120 s, while the first sent 200. With equal limits, it took 2 s. So if lots are collected all day, a more cautious hosts file may never get a turn.
5. **A relative `XDG_STATE_HOME` gives each working folder its own count.** The XDG standard says to ignore such a value. With `~/.local/state`, whose `~` no shell had expanded, runs in four folders each made a folder named `~`. A host that allows 2 requests a minute got 8 in 0.1 s.
6. **`Retry-After: 1,000` is a wait of 1 s,** since it's read as two values. A value that can't be read at all gets 60 s.
7. **A paused terminal stops other runs.** With its standard error paused, as by Ctrl-S, a run stopped at a skip's warning about t2 while it had a request out to t1. Another run, which listed only t1, was still waiting for the lock after 20 s.
8. **A copy of tmp/main alone doesn't run.** It exits with 101, even for `http://` hosts, since it needs the stet-tls file beside it. Its message says so, but README.md names only tmp/main.
