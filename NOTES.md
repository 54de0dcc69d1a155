# Notes

## Rules that must always hold
1. A final bin is never overwritten. Only a later pass replaces a die's bin, and only if that bin is retestable. Every other retest is reported, even if it gives the same bin.
2. Every die on the grid that any pass tested has exactly one bin, shown with the pass that set it. A die outside the grid is reported, is never on the map, and doesn't spoil the rest of its pass.
3. All the runs that share a state folder, taken together, never send a host more than its limit, or a request while it has asked any of them to back off. That's so whatever the other hosts do, and even if one of them fails the run.
4. No result lacks a pass because a host failed. A host's copy of a pass is only skipped with `--skip-unreadable`. Every skip is warned of, and nothing from a skipped reply gets into a result.
5. A result that lacks a pass below a wafer's highest says so itself, in both forms. In a summary, that's the hold `missing_passes`.
6. The summary agrees with the map of the same passes. Each die on the map counts once, under its final bin, and no refused retest or die outside the grid ever changes a yield.
7. A wafer is held exactly when one of the six reasons applies, and a summary with a held wafer never exits with 0.
8. Nothing that's given on the command line is dropped for a later value.

## Other rules

### The two files
- Two hosts can't have the same name, or the same port at one host name or IP address. A host's name can't be blank, and its limit's period is at most a day.
- A bin that the bin table doesn't list is final. A table that lists a bin twice is refused.
- An optional key in the product file may be left out, but can't be `null`, so that a blank in a generated file can't turn a hold off.
- `min_yield` and `dies_per_wafer` are JSON numbers, never strings. `min_yield` goes by its value, so 85.120 is accepted. `dies_per_wafer` is written without a point, like the file's other whole numbers.
- A bin's name may be just spaces. Its control characters are those of Unicode's category Cc. The tables replace or leave out any marks that change the direction of text, and the JSON keeps them.

### Merging
- If one pass lists a die twice, the first reading stands, and the second is refused and reported. The second can make the die doubtful, and is never its first bin. If the first is retestable, a later pass may replace it, even if the second was final.

### Counting requests
- A run sends a host one request at a time. Each one, retries included, counts against the limit from when it ends, or when a 2xx's headers come, for 1% longer than the limit's period. Under a limit of over 64 requests, it may count for up to a 64th of the period more, which keeps the host's ledger small.
- A request whose run was killed counts from when the next run finds it, or from 3 minutes after it was sent if that's earlier.
- A request is out from when it starts to connect. If the run fails just before that, the request isn't sent, but may count as a killed run's does.
- A damaged ledger only stops the runs that list its host. Their other hosts may already have been asked, and those requests count.

### Backing off and trying again
- A `Retry-After` is obeyed in full, even if it's for years (a number of seconds is cut to 31 years), and is announced on standard error. That holds even if its reply's body breaks off. Of several, the longest counts, even on one line. A date may be in HTTP's style or e-mail's. If none of a reply's values can be read, the wait is 60 seconds.
- An unusable reply with a `Retry-After` is a back-off, unless it's a redirect, a 404 or too large. Those three are given up at once. So redirects aren't followed, and a 404 doesn't mean "no passes", since a wrong URL gives one too.
- A retry waits at least 1 s. That doubles with each try, over back-offs and failures together, up to a minute. A request is given up at its 4th failure or its 20th back-off.
- A 429 with no `Retry-After` holds other runs off for as long as its own run waits to retry. The wait after a failure is that run's alone.
- A reply may be up to 256 MiB. One that has no length and can't be decoded is taken to have broken off, and is tried again.
- With no `Retry-After`, a reply that's for another lot, wafer or pass is given up at once.
- Headers can't be read if they're malformed, cut off or too large, and their request is given up at once.

### Skipping
- A skip is warned of when it happens, even if the run fails later. A request that's cut short because another host has failed the run isn't a skip.
- After a skip, the host's next pass waits only for the host's limit and for any back-off, and gets all of its own tries.
- A pass that no host sends fails the run once every host is done. If there are several, the message names one.
