#!/usr/bin/env python3
# Checks that a large bin table doesn't slow the built program, $PROGRAM, whatever a die's bin is.
# It compares CPU times, which depend little on what else the machine is doing.
import json
import os
import subprocess

import support

SIDE = 500
SOFT_BINS = 32768  # This is the most that STDF allows.
GOOD, CONTACT, UNLISTED = 1, 7, 9


class Handler(support.Handler):
    def do_GET(self):
        if self.path == "/lots/L1/passes":
            value = {"passes": [{"wafer": 1, "pass": number} for number in [1, 2]]}
        else:
            dies = [{"x": x, "y": y, "bin": host.bin} for y in range(SIDE) for x in range(SIDE)]
            value = {"lot": "L1", "wafer": 1, "pass": int(self.path[-1]), "dies": dies}
        self.reply(200, json.dumps(value).encode())


# Returns the output and the CPU time, when two passes give every die this bin.
def collect(bin, other_bins):
    host.bin = bin
    bins = [{"bin": 100 + i, "retestable": i % 2 == 0} for i in range(other_bins)]

    # They go in the middle, so that a search from either end is slow.
    for number in [GOOD, CONTACT]:
        bins.insert(other_bins // 2, {"bin": number, "retestable": number == CONTACT})

    support.save("product.json", {
        "grid": {"min_x": 0, "max_x": SIDE - 1, "min_y": 0, "max_y": SIDE - 1},
        "bins": bins,
    })
    command = [os.environ["PROGRAM"], "L1", "--hosts", "hosts.json", "--product", "product.json"]
    start = os.times().children_user
    run = subprocess.run([*command, "--json"], capture_output=True, timeout=300)
    assert (run.returncode, run.stderr) == (0, b""), run.stderr
    return run.stdout, os.times().children_user - start


host = support.serve(Handler)
url = f"http://127.0.0.1:{host.server_port}"
support.save("hosts.json", {
    "hosts": [{"name": "t1", "url": url, "limit": {"requests": 9, "per_seconds": 1}}],
})

for bin in [GOOD, CONTACT, UNLISTED]:
    small_output, small_seconds = collect(bin, 0)
    large_output, large_seconds = collect(bin, SOFT_BINS)
    assert large_output == small_output, bin
    assert large_seconds <= 3 * small_seconds + 0.5, (bin, small_seconds, large_seconds)
