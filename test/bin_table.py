#!/usr/bin/env python3
# Checks that a large bin table doesn't slow the built program, $PROGRAM, whatever a die's bin is.
# It compares CPU times, which depend little on what else the machine is doing.
import os

import support

SIDE = 500
SOFT_BINS = 32768  # This is the most that STDF allows.
GOOD, CONTACT, UNLISTED = 1, 7, 9


class Handler(support.Handler):
    def do_GET(self):
        if self.path == "/lots/L1/passes":
            value = {"passes": [{"wafer": 1, "pass": number} for number in [1, 2]]}
        else:
            dies = [{"x": x, "y": y, "bin": host.bin} for y in range(SIDE) for x in range(SIDE)]
            value = {"lot": "L1", "wafer": 1, "pass": int(self.path[-1]), "dies": dies}
        self.reply_json(200, value)


# Returns the output and the CPU time, when two passes give every die this bin.
def collect(bin, other_bins):
    host.bin = bin
    bins = [{"bin": 100 + i, "retestable": i % 2 == 0} for i in range(other_bins)]

    # They go in the middle, so that a search from either end is slow.
    for number in [GOOD, CONTACT]:
        bins.insert(other_bins // 2, {"bin": number, "retestable": number == CONTACT})

    support.save_product(SIDE, bins)
    start = os.times().children_user
    run = support.run("--json")
    assert (run.returncode, run.stderr) == (0, ""), run.stderr
    return run.stdout, os.times().children_user - start


host = support.serve(Handler)
support.save_hosts(support.host_entry("t1", host))

for bin in [GOOD, CONTACT, UNLISTED]:
    small_output, small_seconds = collect(bin, 0)
    large_output, large_seconds = collect(bin, SOFT_BINS)
    assert large_output == small_output, bin
    assert large_seconds <= 3 * small_seconds + 0.5, (bin, small_seconds, large_seconds)
