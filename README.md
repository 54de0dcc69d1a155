# Probe Pass Collector

This command gives a test engineer one map of each wafer in a lot, when the wafer's probe passes are spread over several tester hosts. A pass is one round of testing, which gives each die that it tests a result called a bin.

The collector fetches every pass over HTTP, within each host's request limit, and merges them die by die in pass order. A later pass replaces a die's bin only if the product marks that bin as retestable. The result shows each die's final bin and the pass that set it, every retest that was refused, and every die that was outside the grid. With `--summary`, it shows each wafer's yield instead, and says which wafers to hold back from shipping.

## Try it
You need `stet` and Python 3, but no tester hosts. Run this at the top of a fresh checkout:

```sh
stet build
python3 example/with_hosts.py \
  tmp/main L1 --hosts example/hosts.json --product example/product.json
```

`stet build` writes the program to tmp/main. The script stands in for two hosts, on ports 8001 and 8002, while the command on the last line collects lot L1 from them. That prints this map:

```text
Lot L1

Wafer 1: pass 1 from t1, pass 2 from t2

Final bins: 2
x  y  bin  pass
0  0    1     1
1  0    1     2

Refused retests: 1
x  y  bin  pass  kept bin  kept pass  reason
0  0    7     2         1          1  the kept bin is final

Outside the grid: 1
x  y  bin  pass
2  0    1     1
```

Pass 2 retested two dies. It replaced the retestable bin 7 at x = 1, but it was refused at x = 0, where bin 1 is final. Add `--json` to get the same result as JSON.

## Running it on your own hosts
Run tmp/main as above, without the script. Give it your lot's id and two files of your own. Your hosts have to answer the two requests in [What a host serves](#what-a-host-serves).

The hosts file gives each host's name, URL and limit. A limit is a number of requests in any period of that many seconds. This is example/hosts.json:

```json
{"hosts": [
  {"name": "t1", "url": "http://127.0.0.1:8001", "limit": {"requests": 5, "per_seconds": 1}},
  {"name": "t2", "url": "http://127.0.0.1:8002", "limit": {"requests": 30, "per_seconds": 60}}
]}
```

The product file gives the wafers' grid, whose bounds are inclusive, and the bin table. The keys `good`, `name`, `min_yield` and `dies_per_wafer` are optional, and only the summary uses them. This is example/product.json:

```json
{
  "grid": {"min_x": 0, "max_x": 1, "min_y": 0, "max_y": 1},
  "bins": [
    {"bin": 1, "retestable": false, "good": true, "name": "prime"},
    {"bin": 7, "retestable": true}
  ],
  "min_yield": 75,
  "dies_per_wafer": 4
}
```

If several hosts have the same pass, it's merged once. Their copies have to agree, though they may list the dies in different orders.

A wafer may lack passes below its highest, as when the hosts file leaves a host out. It still gets a map, and the exit code is 0, but there's a warning on standard error. The result says so too. In the tables, a line such as `Missing: pass 1, passes 3 to 4` follows the wafer's heading. In the JSON, that's `"missing_passes":[{"first":1,"last":1},{"first":3,"last":4}]`, and the list is empty for a wafer with no gap.

| Exit code | Meaning |
|-|-|
| 0 | The result was printed. A map may list refused retests and rejected dies. A summary holds no wafer |
| 1 | There's no result: a host failed, two hosts disagree about a pass, or no host has a pass for the lot. With `--skip-unreadable`, a host that fails to send a pass only counts if no other host sends it |
| 2 | There's a mistake in the command line or in one of the two files, or the state folder can't be used |
| 3 | The output couldn't be written, whether or not a wafer is held |
| 4 | The whole summary was printed, and it holds at least one wafer |

Giving `--hosts`, `--product` or `--state` twice is a mistake, even with the same value. So is a lot id or a host's name that has a control character, a line or paragraph separator, a mark that changes the direction of text, or a byte that isn't UTF-8.

## The summary
`--summary` fetches and merges in the same way, but prints a summary in place of the dies:

```sh
python3 example/with_hosts.py \
  tmp/main L1 --hosts example/hosts.json --product example/product.json --summary
```

For the lot above, it prints this and exits with 4:

```text
Lot L1

wafer  tested  first good  recovered  lost  good  to retest  doubtful   yield  holds
    1       2           1          1     0     2          0         1  100.00  die_count, outside_grid, doubtful_die
  lot       2           1          1     0     2          0         1  100.00  1 of 1 held

Final bins: 2
bin  dies  name
  1     2  prime
```

With `--json` as well, it prints this on one line. Each wafer has its own bins there, and `null` means no yield or no name, where the tables have `-`.

```json
{"lot":"L1","wafers":[
 {"wafer":1,"tested":2,"first_good":1,"recovered":1,"lost":0,"good":2,"to_retest":0,"doubtful":1,"yield":100.00,
  "bins":[{"bin":1,"dies":2,"name":"prime"}],"holds":["die_count","outside_grid","doubtful_die"]}],
 "total":{"tested":2,"first_good":1,"recovered":1,"lost":0,"good":2,"to_retest":0,"doubtful":1,"yield":100.00,
  "bins":[{"bin":1,"dies":2,"name":"prime"}],"held":1}}
```

These keys of the product file change no map. A bad value is a mistake in the file, with or without `--summary`.

| Key | Value |
|-|-|
| A bin's `good` | true or false. Every bin that isn't marked good is bad, even an unlisted one. A good bin may be retestable. If no bin is good, `--summary` asks no host and exits with 2 |
| A bin's `name` | Text that isn't empty and has no control characters |
| `min_yield` | A percentage from 0 to 100, with two decimals at most |
| `dies_per_wafer` | A whole number above 0 |

The figures count the dies on a wafer's map. A die's first bin is the one that first put it on the map, in whichever pass. The lot's counts add up all its wafers, held or not, and its yield comes from those sums.

| Figure | What it counts |
|-|-|
| `tested` | Every die |
| `first_good` | The first bin is good |
| `recovered` | The first bin is bad, and the final bin is good |
| `lost` | The first bin is good, and the final bin is bad |
| `good` | The final bin is good |
| `to_retest` | The final bin is bad and retestable |
| `doubtful` | The final bin is good, but a refused reading of that die has a bad bin. It still counts as good |
| `yield` | `good` as a percentage of `tested`, rounded down to two decimals. There's none if `tested` is 0 |
| `bins` | The dies in each final bin that occurs, with most dies first, and the lower bin first in a tie |

A wafer is held for each of these reasons that applies, in this order:

| Hold | When |
|-|-|
| `missing_passes` | It lacks a pass below its highest |
| `die_count` | `tested` is 0, or differs from a `dies_per_wafer` that's given |
| `outside_grid` | One of its passes has a die outside the grid |
| `unlisted_bin` | A die's final bin isn't in the bin table |
| `doubtful_die` | `doubtful` is above 0 |
| `low_yield` | It has a yield, and that's below a `min_yield` that's given. Equal isn't below |

## Skipping a pass that a host can't send
A run ends with no result when a request is given up. If your hosts keep copies of each other's passes, `--skip-unreadable` lets it go on. In the example's lot L2, both hosts list pass 1, but only t1 can send it:

```sh
python3 example/with_hosts.py \
  tmp/main L2 --hosts example/hosts.json --product example/product.json --skip-unreadable
```

When the request for a listed pass is given up, after the usual tries, the run skips that pass on that host and goes on with the host's other passes. Each skip puts one line on standard error:

```text
warning: skipped pass 1 of wafer 1 on host t2: it answered 404
```

Nothing from a skipped reply is used, and that host isn't named among that pass's hosts. The result and the exit code are otherwise the same, in the tables, with `--json` and with `--summary`.

- **Another host has to send the pass.** If none does, the run prints no result and exits with 1, since a missing pass can change the bin of any die.
- **A host's back-off is still kept.** A reply whose headers can't be read, or a redirect that breaks off, may hide one. So that host is asked nothing more, and its remaining passes are skipped too, each with a warning.
- **Nothing else is skipped.** The run still ends if a host's list of passes can't be had, if two copies that did come disagree, or if the state folder can't be used.

## The state folder
Runs that use the same state folder share each host's count and its back-off, whether they follow each other, overlap or are killed. A run that waits out an earlier run's back-off says so on standard error, with the time that's left.

`--state DIR` gives the folder. The default is collect-passes in `$XDG_STATE_HOME`, or else in `$HOME/.local/state`. It's made if it's missing. A host is known by its address and port, and has a small file there such as `localhost:8001.ledger`, with empty lock files beside it. If the folder can't be made, read or written, or a ledger is damaged, the run sends nothing that it can't count, prints no result and exits with 2.

- **The hosts file can't be kept in a state folder,** at any depth or through a link, since the program shouldn't be able to rewrite it. That goes for both default folders too, even if `--state` names another. The run says so, asks no host and exits with 2.
- **If hosts files give one host different limits,** each run keeps to the number of requests in its own file. It counts every run's requests, each for the period in the file that it was sent under.
- **If the clock is reset or the machine is restarted,** no wait gets shorter. Waits go by the time since the machine started, so the date makes no difference. After a restart, a wait that was running when the host was last used may start again.
- **To clear a back-off that a host sent by mistake,** stop the runs that are waiting for it, and delete that host's `.ledger` file. That forgets its count too, so first let one period of its limit pass since the back-off came. The same clears a damaged ledger.

## What a host serves
| Request | Reply |
|-|-|
| `GET /lots/L1/passes` | `{"passes": [{"wafer": 1, "pass": 2}]}`. The list is empty if it has none |
| `GET /lots/L1/wafers/1/passes/2` | `{"lot": "L1", "wafer": 1, "pass": 2, "dies": [{"x": 0, "y": 0, "bin": 7}, {"x": 1, "y": 0, "bin": 1}]}` |

Both replies have the status 200, or 203 from a proxy. Each wafer's passes are numbered from 1, across all hosts. A host asks the collector to back off with a 429, or with a `Retry-After` header. If a reply that has one is an empty list, or is for another lot, wafer or pass, the collector waits and asks again. Any other usable reply is used, and the wait comes before the next request.

## Limits
**Installing**
- The built program needs the stet-tls file that `stet build` writes beside it, even for `http://` hosts. Copy both together.

**Passes that can be missed**
- A wafer's missing last pass leaves no gap in the numbers, so it isn't noticed. Nor is a wafer that no host has a pass for, so a summary can't hold it.
- A pass that moves from one host to another during a run can be missed, since each host's list is only fetched once.
- A list of passes that's only short can't be told from a whole one, so it's believed, even with a `Retry-After`. So is an empty list that has none.

**Hosts that can't be used**
- An HTTPS host that sends no length, and closes without TLS's closing alert, can't be read.
- A host that has none of a lot's passes, and puts a `Retry-After` on every reply, fails the run.

**Counts and back-offs**
- Names aren't looked up. So a machine that's listed under two names, such as `localhost` and `127.0.0.1`, gets its limit under each.
- A relative `XDG_STATE_HOME` gives each working folder its own count.
- A state folder is for one machine. Machines that shared one would misread each other's times.
- A `Retry-After` isn't seen if it's on a 1xx reply, or in headers that stall until the request times out. Headers that can't be read, as on a redirect that breaks off, stop their own run from asking that host, but set no back-off for others.
- A back-off is lost if its run is killed, or the disk fails, before it's saved. That's done as soon as a 2xx's headers have come, but for any other status only once the body has too.

**Waiting, and warnings**
- A run waits for another run's reply from the same host, even if the limit has room, since that reply may hold a back-off. It doesn't wait for the body of a 2xx. If the host stalls, that can take the 2 minutes until the request times out, and a run that's suspended during a request holds the host until it's resumed or killed.
- A run that waits long for another's reply prints advice to end that run. Don't follow it, since that can lose a back-off.
- A run with a lower limit may get no turn while one with a higher limit is busy.
- When one host fails a run, the run begins no new request, but waits for those that are out to the others, since their replies may hold back-offs. It doesn't wait for the body of a 2xx. So it can take up to 2 minutes more to end and give its message.
- With `--skip-unreadable`, a host that goes down after sending its list is still tried for each pass. That's 7 seconds of waits a pass, and 8 minutes more if its requests time out.
- A run whose standard error is paused, as by Ctrl-S, can keep other runs from a host. If standard error can't be written at all, a skip leaves no trace.

## What's proved, and what's tested
Stet's compiler proves some rules for every input, and the rest are only tested, on the cases that the tests try. In short, the merge, the summary's figures and holds, and the counting of requests against a limit are proved. Reading the files and the replies, deciding when to try again, and laying out the tables are only tested.

In the lists below, each point is proved unless it says otherwise. The proofs follow a pass from its decoded reply to the result's rows and figures. They rely on the claims of Stet's own libraries. They don't say that a run ends, or that a healthy host's passes do come.

**Limits and back-offs** (src/ledger.stet, src/state.stet, src/pacer.stet, src/session.stet, src/exchange.stet, src/retry_after.stet, src/testers.stet and src/main.stet)

A host's ledger is its file in the state folder, which holds its recent requests and its back-off.
- No request is sent until it's been saved in a ledger that has room under the host's limit and no back-off running.
- A wait that was read from a `Retry-After` is saved in the ledger. If it can't be saved, the request fails.
- Once a run finds that a reply's headers can't be read, it sends that host nothing more. That doesn't stop other runs, and headers that stall are tried again (see Limits).
- No save forgets a back-off that's still running, or a request whose period, plus 1%, isn't over. That includes a killed run's request, and a save after a restart.
- So runs that take turns with a host's ledger, and give it the same limit, never send it more than that while the machine stays up. The proof assumes that a request reaches the host within 3 minutes, and not after it's been given up or its run has died.
- The HTTP client's own retries, redirects and reuse of connections are off. That it then sends each request once is only tested.
- For the state folder, it's only tested that all runs open the same ledger for a host, that they take turns with it, that it reads back as it was saved, that damage is noticed, and that it stays small. The limit across a restart, and the rule for different limits, are only tested too.
- Reading a `Retry-After`, backing off after a 429 that has none, finding that headers can't be read and the waits between retries are only tested. It's also only tested that no run waits without need, that no host holds up another, and that a run which has failed begins no request and waits for the back-offs of those that are out.

**Fetching** (src/testers.stet and src/session.stet)
- A fetch only succeeds with a copy of every pass that any host listed, and no other pass. That's checked on every run, and the check only fails if some listed pass has no copy.
- Each copy has the dies of a reply that names that lot, wafer and pass.
- In a fetch that succeeds, each pass that a host listed is either fetched from that host or warned of as skipped, and never both. Without `--skip-unreadable`, none is skipped.
- A reply is only used if its status is 200 or 203, and so never a 202 (not ready) or a 206 (partial). A 200 or 203 is taken to be whole, even if an extra key in its JSON says that it isn't.
- A host is only taken to have no passes if its empty list came without a `Retry-After`.
- The addresses that are asked for, the choice of which failures are tried again or skipped, the words of a skip's warning, and the warnings of a run that fails are only tested. So are reading and decoding the replies, and the limits on their size and time.

**Sorting passes into wafers** (src/lot.stet)
- Each wafer that has a pass appears once. Its map is the merge of one whole copy of each of its passes, in pass order, and of nothing else. The hosts that are named for a pass are those that it was fetched from.
- There's only a result if all the fetched copies of a pass have the same readings. Two hosts are only said to disagree if they sent different lists of dies for that pass.
- It's only tested that copies may list their dies in different orders, and that a gap gets its warning.

**Merging a wafer** (src/wafer_map.stet)

A reading is the bin that one pass gave one die.
- Taken in pass order, a reading replaces a die's bin exactly when it's from a later pass and that bin is retestable. Every other attempt is listed as refused, with the reading that was kept and a reason that's true.
- The readings outside the grid are all listed as rejected, and none is on the map.
- Every tested die on the grid has exactly one bin, which comes with the pass that reported it. Its first bin is that of its first reading.
- No final bin on the grid vanishes: it's on the map, or it's listed as refused.

**The summary** (src/figures.stet, src/holds.stet, src/summary.stet and src/main.stet)
- Each wafer has one row, whose counts and bins follow from its map as the table of figures above says. Each die on the map counts once, under its final bin.
- A yield is the share of the map's dies whose final bin is good, rounded down to two decimals. So no refused retest or die outside the grid changes it.
- The lot's counts and bins are the sums of its wafers', its yield comes from those sums, and `held` is the number of wafers that have a hold.
- A wafer has each of the six holds exactly when that reason applies. Rounding never lets one through whose exact yield is below `min_yield`.
- Once a summary is printed, the exit code is 4 if it holds a wafer, and 0 if not. If it can't be printed, the code is never 0 or 4.
- Writing the summary as tables and as JSON, the bins' names, the order of a wafer's holds, and the refusal of a product with no good bin are only tested.

**Printing** (src/report.stet and src/main.stet)
- No result is printed for a lot id that has a character that's unsafe to print.
- A run prints at most one result, and only once the fetch has succeeded. It's made from all the passes that were fetched. The rest of this list is about the report, which is the result without `--summary`.
- The report has one row for each die on a map, each refusal and each rejected die, with none lost, doubled or changed.
- A wafer's missing passes in the report are exactly the numbers below its highest pass that no host has.
- The JSON reads back as that report. For the tables, each row's numbers, and the right words for a refusal's reason, go to the table formatter unchanged, under the right section's title.
- The order of the rows, the JSON's field names, the tables' layout, the columns' names, each wafer's heading and its `Missing:` line, and the grouping of missing passes into whole runs are only tested.

Reading the command line and the two files, choosing the state folder, the messages, and which failure gets which exit code are only tested.

## Working on it
`stet prove --thorough` checks the proofs, and `stet test --thorough --scripts` runs all the tests. NOTES.md has the rules that must always hold, and the finer ones that aren't given here.

A module's tests are beside it, in a .tests file. The tests of fetching use scripted hosts, which have different limits, and delay and break their replies. src/main.tests and the files in src/end_to_end/, one for each subject, run the whole command on a simulated machine. The map, the summary and skipping are each compared with a simple model.

Six scripts run the built program, with real sockets and files:

| Script | What it runs |
|-|-|
| test/run.py | A lot of 25 wafers on three hosts, as maps and as a summary, and again with one host's passes damaged and an archive |
| test/several_runs.py | Runs that share a state folder: in a row, at once, after a kill, and after a run that failed while a back-off was on its way |
| test/hosts_file.py | A hosts file that's in a state folder, or is missing |
| test/reply_size.py | Replies at and over the size limit, and skipping one that's over |
| test/bin_table.py | A table of 32,768 bins, which has to be about as fast as a small one |
| test/readme.py | The commands above, as they're written here but on free ports, with a program that's already built |
