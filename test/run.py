#!/usr/bin/env python3
# Runs the built program, $PROGRAM, on a full lot that three hosts serve over real sockets,
# for its maps, for its summary, and then with one host's passes damaged.
# An argument sets the side of the grid, for trying a larger lot by hand.
import json
import os
import subprocess
import sys
import time

import support

SIDE = int(sys.argv[1]) if len(sys.argv) > 1 else 150
WAFERS = range(1, 26)
GOOD, CONTACT = 1, 7
PERIOD = 0.5
BACK_OFF = 2

grid = [(x, y) for y in range(SIDE) for x in range(SIDE)]

# Pass 1 fails every tenth column, pass 2 recovers it, and pass 3 tries to fail the first row.
dies_by_pass = {
    1: [{"x": x, "y": y, "bin": CONTACT if x % 10 == 0 else GOOD} for x, y in grid],
    2: [{"x": x, "y": y, "bin": GOOD} for x, y in grid if x % 10 == 0],
    3: [{"x": x, "y": 0, "bin": CONTACT} for x in range(SIDE + 1)],
}


class Handler(support.Handler):
    def do_GET(self):
        host = self.server
        host.arrivals.append(time.monotonic())
        if host.backs_off and len(host.arrivals) == 3:
            return self.reply(429, {}, {"Retry-After": str(BACK_OFF)})
        if self.path == "/lots/L1/passes":
            return self.reply(200, {"passes": [{"wafer": w, "pass": p} for w, p in host.passes]})

        _, _, lot, _, wafer, _, number = self.path.split("/")
        dies = dies_by_pass[int(number)]
        if host.is_damaged:
            dies = [*dies, "damaged"]
        self.reply(200, {"lot": lot, "wafer": int(wafer), "pass": int(number), "dies": dies})

    def reply(self, status, value, headers={}):
        super().reply(status, json.dumps(value).encode(), headers)


def start_host(index, requests):
    host = support.serve(Handler)
    host.requests, host.backs_off, host.arrivals = requests, index == 2, []
    host.is_damaged = False
    host.passes = [(w, p) for w in WAFERS for p in dies_by_pass if (w + p) % 3 == index]
    return host


def save_hosts(hosts):
    support.save("hosts.json", {"hosts": [
        {
            "name": f"t{index}",
            "url": f"http://127.0.0.1:{host.server_port}",
            "limit": {"requests": host.requests, "per_seconds": PERIOD},
        }
        for index, host in enumerate(hosts)
    ]})


hosts = [start_host(index, requests) for index, requests in enumerate([3, 8, 100])]
save_hosts(hosts)
support.save("product.json", {
    "grid": {"min_x": 0, "max_x": SIDE - 1, "min_y": 0, "max_y": SIDE - 1},
    "bins": [
        {"bin": GOOD, "retestable": False, "good": True},
        {"bin": CONTACT, "retestable": True},
    ],
    "min_yield": 100,
    "dies_per_wafer": len(grid),
})

command = [os.environ["PROGRAM"], "L1", "--hosts", "hosts.json", "--product", "product.json"]
run = subprocess.run([*command, "--json"], capture_output=True, text=True, timeout=300)
assert (run.returncode, run.stderr) == (0, "host t2 asks us to wait 2s\n"), run.stderr

wafers = json.loads(run.stdout)["wafers"]
assert [wafer["wafer"] for wafer in wafers] == list(WAFERS)
final = [{"x": x, "y": y, "bin": GOOD, "pass": 2 if x % 10 == 0 else 1} for x, y in grid]
for wafer in wafers:
    assert wafer["dies"] == final
    assert [(row["x"], row["pass"]) for row in wafer["refused"]] == [(x, 3) for x in range(SIDE)]
    assert wafer["outside_grid"] == [{"x": SIDE, "y": 0, "bin": CONTACT, "pass": 3}]

for host in hosts:
    times = host.arrivals
    assert len(times) == 1 + len(host.passes) + host.backs_off
    assert all(later - earlier > PERIOD for earlier, later in zip(times, times[host.requests:]))
    assert not host.backs_off or times[3] - times[2] >= BACK_OFF

run = subprocess.run([*command, "--summary", "--json"], capture_output=True, text=True, timeout=300)
assert (run.returncode, run.stderr) == (4, ""), run.stderr


def figures(wafer_count):
    tested = wafer_count * len(final)
    recovered = wafer_count * sum(die["pass"] == 2 for die in final)
    return {
        "tested": tested, "first_good": tested - recovered, "recovered": recovered, "lost": 0,
        "good": tested, "to_retest": 0, "doubtful": wafer_count * SIDE, "yield": 100,
        "bins": [{"bin": GOOD, "dies": tested, "name": None}],
    }


holds = ["outside_grid", "doubtful_die"]
assert json.loads(run.stdout) == {
    "lot": "L1",
    "wafers": [{"wafer": wafer, **figures(1), "holds": holds} for wafer in WAFERS],
    "total": {**figures(len(WAFERS)), "held": len(WAFERS)},
}

# Each of t1's passes now goes wrong at its very end, and an archive, t3, has them whole.
damaged, archive = hosts[1], start_host(3, 100)
damaged.is_damaged, archive.passes = True, damaged.passes
save_hosts([*hosts, archive])
skipping = [*command, "--json", "--skip-unreadable"]
run = subprocess.run(skipping, capture_output=True, text=True, timeout=300)
assert run.returncode == 0, run.stderr
assert [line.split(": its reply is invalid: ")[0] for line in run.stderr.splitlines()] == [
    f"warning: skipped pass {p} of wafer {w} on host t1" for w, p in damaged.passes
], run.stderr

for wafer in wafers:
    for source in wafer["passes"]:
        if source["hosts"] == ["t1"]:
            source["hosts"] = ["t3"]
assert json.loads(run.stdout)["wafers"] == wafers

times = damaged.arrivals
assert all(later - earlier > PERIOD for earlier, later in zip(times, times[damaged.requests:]))
