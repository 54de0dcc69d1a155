#!/usr/bin/env python3
# Runs several copies of the built program, $PROGRAM, with one state folder and real locks and kills.
import json
import os
import pathlib
import re
import subprocess
import threading
import time

import support


class Handler(support.Handler):
    def do_GET(self):
        host = self.server
        host.arrivals.append(time.monotonic())
        if host.retry_after and len(host.arrivals) == 1:
            return self.reply(429, b"", {"Retry-After": host.retry_after})

        _, _, lot, kind, *_ = self.path.split("/")
        listed = {"passes": [{"wafer": 1, "pass": 1}]}
        held = {"lot": lot, "wafer": 1, "pass": 1, "dies": [{"x": 0, "y": 0, "bin": 1}]}
        self.reply(200, json.dumps(listed if kind == "passes" else held).encode())


def start_host(retry_after=None):
    host = support.serve(Handler)
    host.arrivals, host.retry_after = [], retry_after
    return host


def list_hosts(requests, seconds, **hosts):
    limit = {"requests": requests, "per_seconds": seconds}
    support.save("hosts.json", {"hosts": [
        {"name": name, "url": f"http://127.0.0.1:{host.server_port}", "limit": limit}
        for name, host in hosts.items()
    ]})


def start(lot, *options, env=None):
    files = ["--hosts", "hosts.json", "--product", "product.json"]
    return subprocess.Popen(
        [os.environ["PROGRAM"], lot, *files, *options],
        stdout=subprocess.PIPE, stderr=subprocess.PIPE, text=True, env=env,
    )


# Returns the run's standard error.
def finish(run, lot):
    output, errors = run.communicate(timeout=120)
    assert run.returncode == 0 and output.startswith(f"Lot {lot}\n"), (output, errors)
    return errors


support.save("product.json", {"grid": {"min_x": 0, "max_x": 0, "min_y": 0, "max_y": 0}, "bins": []})

# Four lots, one after another and then all at once.
t1 = start_host()
list_hosts(2, 3, t1=t1)
lots = ["L1", "L2", "L3", "L4"]
began = time.monotonic()
for lot in lots:
    assert finish(start(lot, "--state", "a/b"), lot) == ""
for run, lot in [(start(lot, "--state", "a/b"), lot) for lot in lots]:
    assert finish(run, lot) == ""
assert len(t1.arrivals) == 16 and t1.arrivals[1] - began < 3
assert all(later - earlier > 3 for earlier, later in zip(t1.arrivals, t1.arrivals[2:]))

# A run that's killed during a back-off, and another that has a new name for the host.
t1, t2 = start_host(retry_after="5"), start_host()
list_hosts(9, 1, t1=t1)
first = start("L1")
assert first.stderr.readline() == "host t1 asks us to wait 5s\n"
time.sleep(1)
first.kill()
first.wait()
list_hosts(9, 1, east=t1, t2=t2)
assert "host east asked an earlier run to back off" in finish(start("L1"), "L1")
assert t2.arrivals[0] - t1.arrivals[0] < 5 <= t1.arrivals[1] - t1.arrivals[0]

# The default folder is made under a HOME that has none, and more runs don't make it grow.
list_hosts(1_000_000_000, 86_400, t2=t2)
sizes = []
for _ in range(30):
    finish(start("L1", env={"HOME": os.path.abspath("home")}), "L1")
    files = pathlib.Path("home/.local/state/collect-passes").iterdir()
    sizes.append(sorted(file.stat().st_size for file in files))
assert all(len(each) == 3 and sum(each) < 200 for each in sizes), sizes


# A back-off's headers, or its body, take 7 s to come. Meanwhile another host fails the run.
class Slow(support.Handler):
    def do_GET(self):
        host = self.server
        host.arrivals.append(time.monotonic())
        head = b"HTTP/1.1 %d X\r\nContent-Length: 2\r\nRetry-After: 600\r\n\r\n" % host.status
        early, late = (head, b"no") if host.is_body_slow else (b"", head + b"no")
        self.wfile.write(early)
        host.asked.set()
        time.sleep(7)
        self.wfile.write(late)


class Missing(support.Handler):
    def do_GET(self):
        self.server.after.wait(60)
        self.reply(404, b"")


for status, is_body_slow in [(429, False), (429, True), (200, False)]:
    t1, t2 = support.serve(Slow), support.serve(Missing)
    t1.arrivals, t1.status, t1.is_body_slow = [], status, is_body_slow
    t1.asked = t2.after = threading.Event()
    list_hosts(9, 1, t1=t1, t2=t2)
    first = start("L1")
    output, errors = first.communicate(timeout=120)
    assert (first.returncode, output, errors.splitlines()) == (1, "", [
        "host t1 asks us to wait 600s",
        "collect-passes: host t2: can't get the list of passes: it answered 404",
    ]), (output, errors)

    list_hosts(9, 1, t1=t1)
    second = start("L1")
    notice = second.stderr.readline()
    second.kill()
    second.wait()
    assert re.fullmatch(r"host t1 asked an earlier run .* has (600|59\d)s left\n", notice), notice
    assert len(t1.arrivals) == 1
