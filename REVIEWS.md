# Reviews

## 2027-01-07, at ed60460
One small bug, which refuses a good run. No wrong map or summary was found, and no broken limit or back-off outside the gaps below.

### What was tried
All of it was on the built program, over real sockets.
- 300 random lots on three hosts, with copies, gaps and skips, as maps and as summaries, against a model written for this review.
- 180 broken or odd replies that carry a `Retry-After`, ended by a close or a reset, with `--skip-unreadable`. Also damaged JSON, extreme numbers, odd lot ids and URLs, HTTPS, and the edges of `min_yield`.
- Up to 40 runs at once, and up to 300 hosts. Runs that are killed or suspended, a ledger cut at every byte, a state folder that's removed during a run or reached through a link, and output that's closed or full.
- 25 wafers of 100,000 dies in two passes (5 s, 0.5 GB), a pass of 6.8 million dies (7 s, 2.3 GB), and 3,000 passes (12 s).

### Bugs
**1. A hosts file that's inside the state folder is refused as unreadable.**
- **Input:** a valid hosts.json and product.json in the current folder, healthy hosts, and `tmp/main L1 --hosts hosts.json --product product.json --state .`
- **The right answer:** the map, and exit code 0. README.md lets `--state` name any folder, and keeps code 2 for a mistake in the command line or the files, or a folder that can't be used. There's none here. A team that shares a state folder could well keep its hosts file there.
- **What it did:** it asked no host, printed no result, and exited with 2. Neither line of the message mentions the state folder:

  ```text
  Limits: denied a read of "hosts.json", which can't be a config, since the program may edit it
  collect-passes: "hosts.json" can't be read: access is denied
  ```

  It's the same with `--hosts shared/cfg/hosts.json --state shared`, and with a hosts file in the default state folder, even if `--state` names another. A product file in the state folder is read as usual.

### For the owner to decide
Each of these was seen, and could hurt a user. README.md or NOTES.md names 1 to 7.
1. **A missing last pass can let a bad wafer ship.** Pass 1 gives every die a good, retestable bin, and pass 2, on another host, fails them all. With both hosts, `--summary` holds the wafer at a yield of 0.00. With the second left out of the hosts file, it shows 100.00 and exits with 0, without a warning.
2. **A back-off in a broken reply doesn't hold for the next run,** despite rule 5. After a 429 with `Retry-After: 30` whose headers were cut off, the run failed, and the next asked that host 0.03 s later. It's the same after a 302 whose headers are whole and whose body breaks off, which README.md's limits don't name. And after Ctrl-C during the body of a 429 with `Retry-After: 600`, the next run asked at once.
3. **A back-off in headers that stall, or on a 1xx, isn't kept.** With `Retry-After: 600` in stalled headers, the same run asked again after 121 s.
4. **`--skip-unreadable` can still end with no result** (both open questions in NOTES.md). One pass that no host can send costs all of the lot's wafers. And after one reply with cut-off headers, a healthy host's other passes are skipped unasked, so the run fails if the archive lacks one of them.
5. **One bad host can hold a run up for long, though the archive has every pass.** With `--skip-unreadable`, a host that answered 500 for each of 25 passes took 176 s. A timestamp sent by mistake as `Retry-After: 1799337600` is a wait of 31 years, for later runs too, until the ledger is deleted.
6. **A run that's suspended during a request stops every other run for that host.** The next run was still waiting after 190 s.
7. **A host can get more than its limit.** Listed as both `localhost` and `127.0.0.1`, with 2 requests in 3 s, it got 4 at once. After a hosts file was corrected from 4 in 0.5 s to 4 in 60 s, the next run brought it to 8 within a second.
8. **A run that waits for another's slow reply gives bad advice.** Behind a healthy reply that took 12 s, it printed `waiting for the lock on …: end the run that has it`, and went on about WASI and a file to remove. Both runs then succeeded. Ending the other run could lose a back-off, as in 2.
9. **An HTTPS host that sends no length may never be readable.** Python's http.server with no `Content-Length` works over HTTP. Over HTTPS, where it closes without TLS's closing alert, each whole reply is refused, and the run exits with 1 after four tries. HTTP's standard allows that, but the message says to `set Request.allow_close_delimited`, which a user can't do.
10. **A skip leaves no trace if standard error can't be written.** With `2>/dev/full`, the run skips passes and exits with 0. Its map is right.
