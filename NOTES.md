# Notes

## Open questions about the spec
None.

## Rules that must always hold
1. A final bin is never overwritten. Only a later pass replaces a die's bin, and only if that bin is retestable.
2. Every retest that wasn't applied is reported.
3. A die outside the wafer's grid is reported, and is never on the map.
4. Every die on the grid that any pass tested has exactly one bin, shown with the pass that set it.
5. All the runs that share a state folder, taken together, never send a host more than its limit, or a request while it has asked any of them to back off, whatever the other hosts do.
6. I never get a map that lacks a pass because a host failed. That holds with `--skip-unreadable` too.
7. A result that lacks a pass below a wafer's highest says so itself, in both forms. In a summary, that's the hold `missing_passes`.
8. The summary agrees with the map of the same passes. Each die on the map counts once, under its final bin, and no refused retest or die outside the grid ever changes a yield.
9. A wafer is held exactly when one of the six reasons applies, and a summary with a held wafer never exits with 0.
10. A pass is only skipped with `--skip-unreadable`. Every skip is warned of, and nothing from a skipped reply gets into a result.
11. Nothing that I give on the command line is dropped for a later value.
12. Another host's failure never loses or shortens a host's back-off.

## Other rules
- A bin that the bin table doesn't list is final. A table that lists a bin twice is refused.
- An optional key in the product file may be left out, but can't be `null`, so that a blank in a generated file can't turn a hold off.
- `min_yield` and `dies_per_wafer` are JSON numbers, never strings. `min_yield` goes by its value, so 85.120 is accepted. `dies_per_wafer` is written without a point, like the file's other whole numbers.
- A bin's name may be just spaces. Its control characters are those of Unicode's category Cc. The tables replace or leave out any marks that change the direction of text, and the JSON keeps them.
- A pass's refused second reading of a die can make it doubtful, and is never its first bin. A die is doubtful once, however many bad readings were refused.
- A held wafer adds nothing to standard error.
- A retest of a final bin is reported even if it gives the same bin.
- If one pass lists a die twice, the second reading is refused and reported, and the first stands. If that first bin is retestable, a later pass may replace it, even if the refused reading was final.
- A die outside the grid doesn't spoil the rest of its pass.
- A pass that several hosts hold is merged once. The copies may list their dies in different orders.
- A 404 is a host's failure and doesn't mean "no passes", since a wrong URL gives one too. Redirects aren't followed.
- A run sends a host one request at a time. Each one, retries included, counts against the limit from when it ends, or when a 2xx's headers come, for 1% longer than the limit's period, which is at most a day.
- A request whose run was killed counts from when the next run finds it, or from 3 minutes after it was sent if that's earlier.
- Under a limit of over 64 requests, each may count for up to a 64th of the period longer, which keeps the host's ledger small.
- A 429 with no `Retry-After` holds other runs off for as long as its own run waits to retry. The wait after a failure is that run's alone.
- A request is out from when it starts to connect. If the run fails just before that, the request isn't sent, but may count as a killed run's does.
- A damaged ledger only stops the runs that list its host. Their other hosts may already have been asked, and those requests count.
- Two hosts can't have the same name, or the same port at one host name or IP address.
- A `Retry-After` is obeyed in full, even if it's for years (a number of seconds is cut to 31 years), and is announced on standard error. That holds even if its reply's body breaks off. Of several, the longest counts, even on one line. A date may be in HTTP's style or e-mail's. If none of a reply's values can be read, the wait is 60 seconds.
- After a reply whose headers are malformed, cut off or too large, or a redirect whose body breaks off, the request is given up and the run asks that host nothing more, since the reply may hide a `Retry-After`. A request that times out before its headers end is tried again.
- A retry waits at least 1 s, and that doubles each time, up to a minute. A request is given up at its 4th failure or its 20th back-off. That stops the whole run, unless it's for a pass and the run has `--skip-unreadable`. An unusable reply with a `Retry-After` is a back-off, unless it's a redirect, a 404 or too large. An empty list with one counts as unusable, so a host that holds no passes and sends one with every reply fails the run.
- A skip is warned of when it happens, even if the run fails later. A request that's cut short because another host has failed the run isn't a skip.
- After a skip, the host's next pass waits only for the host's limit and for any back-off, and gets all of its own tries.
- A pass that no host sends fails the run once every host is done. If there are several, the message names one.
- A reply that has no length and can't be decoded is taken to have broken off, and is tried again.
- A request times out after 2 minutes, and a reply may be up to 256 MiB.
