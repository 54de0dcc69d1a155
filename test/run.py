#!/usr/bin/env python3
# Runs the built program, $PROGRAM, on a full lot that three hosts serve over real sockets,
# for its maps, for its summary, and with one host's passes damaged.
# An argument sets the side of the grid, for trying a larger lot by hand.
import json
import sys
import time

import support

SIDE = int(sys.argv[1]) if len(sys.argv) > 1 else 150
WAFERS = range(1, 26)
GOOD, CONTACT = 1, 7
PERIOD = 0.5
BACK_OFF = 2

grid = [(x, y) for y in range(SIDE) for x in range(SIDE)]

# Pass 1 fails every tenth column, pass 2 recovers it, and pass 3 tries to fail the first row.
dies_by_pass = {
    1: [{"x": x, "y": y, "bin": CONTACT if x % 10 == 0 else GOOD} for x, y in grid],
    2: [{"x": x, "y": y, "bin": GOOD} for x, y in grid if x % 10 == 0],
    3: [{"x": x, "y": 0, "bin": CONTACT} for x in range(SIDE + 1)],
}
final_dies = [{"x": x, "y": y, "bin": GOOD, "pass": 2 if x % 10 == 0 else 1} for x, y in grid]


class Handler(support.Handler):
    def do_GET(self):
        host = self.server
        host.arrivals.append(time.monotonic())
        if host.backs_off and len(host.arrivals) == 3:
            return self.reply_json(429, {}, {"Retry-After": str(BACK_OFF)})
        if self.path == "/lots/L1/passes":
            listed = [{"wafer": w, "pass": p} for w, p in host.passes]
            return self.reply_json(200, {"passes": listed})

        _, _, lot, _, wafer, _, number = self.path.split("/")
        dies = dies_by_pass[int(number)]
        if host.is_damaged:
            dies = [*dies, "damaged"]
        self.reply_json(200, {"lot": lot, "wafer": int(wafer), "pass": int(number), "dies": dies})


def start_host(requests, passes):
    return support.serve(
        Handler, requests=requests, passes=passes, arrivals=[], backs_off=False, is_damaged=False
    )


def list_hosts(hosts):
    support.save_hosts(*[
        support.host_entry(f"t{index}", host, host.requests, PERIOD)
        for index, host in enumerate(hosts)
    ])


# Returns the three hosts, each of which has one pass of every wafer.
def set_up_lot():
    bins = [{"bin": GOOD, "retestable": False, "good": True}, {"bin": CONTACT, "retestable": True}]
    support.save_product(SIDE, bins, min_yield=100, dies_per_wafer=len(grid))
    hosts = [
        start_host(requests, [(w, p) for w in WAFERS for p in dies_by_pass if (w + p) % 3 == index])
        for index, requests in enumerate([3, 8, 100])
    ]
    list_hosts(hosts)
    return hosts


def maps_come_within_each_limit_and_back_off():
    hosts = set_up_lot()
    hosts[2].backs_off = True
    run = support.run("--json")
    assert (run.returncode, run.stderr) == (0, "host t2 asks us to wait 2s\n"), run.stderr

    wafers = json.loads(run.stdout)["wafers"]
    assert [wafer["wafer"] for wafer in wafers] == list(WAFERS)
    for wafer in wafers:
        assert wafer["dies"] == final_dies
        refused = [(row["x"], row["pass"]) for row in wafer["refused"]]
        assert refused == [(x, 3) for x in range(SIDE)]
        assert wafer["outside_grid"] == [{"x": SIDE, "y": 0, "bin": CONTACT, "pass": 3}]

    for host in hosts:
        times = host.arrivals
        assert len(times) == 1 + len(host.passes) + host.backs_off
        assert support.is_under_limit(times, host.requests, PERIOD)
        assert not host.backs_off or times[3] - times[2] >= BACK_OFF


def figures(wafer_count):
    tested = wafer_count * len(final_dies)
    recovered = wafer_count * sum(die["pass"] == 2 for die in final_dies)
    return {
        "tested": tested, "first_good": tested - recovered, "recovered": recovered, "lost": 0,
        "good": tested, "to_retest": 0, "doubtful": wafer_count * SIDE, "yield": 100,
        "bins": [{"bin": GOOD, "dies": tested, "name": None}],
    }


def summary_adds_up_the_wafers():
    set_up_lot()
    run = support.run("--summary", "--json")
    assert (run.returncode, run.stderr) == (4, ""), run.stderr

    holds = ["outside_grid", "doubtful_die"]
    assert json.loads(run.stdout) == {
        "lot": "L1",
        "wafers": [{"wafer": wafer, **figures(1), "holds": holds} for wafer in WAFERS],
        "total": {**figures(len(WAFERS)), "held": len(WAFERS)},
    }


def archive_makes_up_for_damaged_passes():
    hosts = set_up_lot()
    expected = json.loads(support.run("--json").stdout)["wafers"]
    for wafer in expected:
        for source in wafer["passes"]:
            if source["hosts"] == ["t1"]:
                source["hosts"] = ["t3"]

    # Each of t1's passes now goes wrong at its very end, and an archive, t3, has them whole.
    damaged = hosts[1]
    damaged.is_damaged = True
    list_hosts([*hosts, start_host(100, damaged.passes)])
    run = support.run("--json", "--skip-unreadable")
    assert run.returncode == 0, run.stderr
    assert [line.split(": its reply is invalid: ")[0] for line in run.stderr.splitlines()] == [
        f"warning: skipped pass {p} of wafer {w} on host t1" for w, p in damaged.passes
    ], run.stderr
    assert json.loads(run.stdout)["wafers"] == expected
    assert support.is_under_limit(damaged.arrivals, damaged.requests, PERIOD)  # over both runs


support.play(maps_come_within_each_limit_and_back_off)
support.play(summary_adds_up_the_wafers)
support.play(archive_makes_up_for_damaged_passes)
