#!/usr/bin/env python3
# Runs several copies of the built program, $PROGRAM, with one state folder and real locks and kills.
import os
import pathlib
import re
import threading
import time

import support
from support import host_entry


# Has one pass of every lot. With a `retry_after`, it answers its first request with a 429.
class Healthy(support.Handler):
    def do_GET(self):
        host = self.server
        host.arrivals.append(time.monotonic())
        if host.retry_after and len(host.arrivals) == 1:
            return self.reply(429, b"", {"Retry-After": host.retry_after})

        _, _, lot, kind, *_ = self.path.split("/")
        listed = {"passes": [{"wafer": 1, "pass": 1}]}
        only_pass = {"lot": lot, "wafer": 1, "pass": 1, "dies": [{"x": 0, "y": 0, "bin": 1}]}
        self.reply_json(200, listed if kind == "passes" else only_pass)


# Asks for a wait, in a reply whose headers or body take 7 s to come.
class Slow(support.Handler):
    def do_GET(self):
        host = self.server
        host.arrivals.append(time.monotonic())
        head = b"HTTP/1.1 %d X\r\nContent-Length: 2\r\nRetry-After: 600\r\n\r\n" % host.status
        early, late = (head, b"no") if host.slow_part == "body" else (b"", head + b"no")
        self.wfile.write(early)
        host.asked.set()
        time.sleep(7)
        self.wfile.write(late)


# Fails the run, once its event is set.
class Missing(support.Handler):
    def do_GET(self):
        self.server.after.wait(60)
        self.reply(404, b"")


def start_healthy_host(retry_after=None):
    return support.serve(Healthy, arrivals=[], retry_after=retry_after)


# Waits for a run to print its map, and returns its standard error.
def finish(run, lot="L1"):
    output, errors = run.communicate(timeout=120)
    assert run.returncode == 0 and output.startswith(f"Lot {lot}\n"), (output, errors)
    return errors


def kill(run):
    run.kill()
    run.wait()


def lots_in_a_row_and_then_at_once_share_a_limit():
    host = start_healthy_host()
    support.save_product()
    support.save_hosts(host_entry("t1", host, requests=2, per_seconds=3))
    lots = ["L1", "L2", "L3", "L4"]
    began = time.monotonic()
    for lot in lots:
        assert finish(support.start("--state", "a/b", lot=lot), lot) == ""
    for run, lot in [(support.start("--state", "a/b", lot=lot), lot) for lot in lots]:
        assert finish(run, lot) == ""

    assert len(host.arrivals) == 16 and host.arrivals[1] - began < 3
    assert support.is_under_limit(host.arrivals, requests=2, per_seconds=3)


def back_off_outlasts_a_killed_run_and_a_new_name():
    busy, other = start_healthy_host(retry_after="5"), start_healthy_host()
    support.save_product()
    support.save_hosts(host_entry("t1", busy))
    first = support.start()
    assert first.stderr.readline() == "host t1 asks us to wait 5s\n"
    time.sleep(1)
    kill(first)

    support.save_hosts(host_entry("east", busy), host_entry("t2", other))
    assert "host east asked an earlier run to back off" in finish(support.start())
    assert other.arrivals[0] - busy.arrivals[0] < 5 <= busy.arrivals[1] - busy.arrivals[0]


def default_folder_is_made_and_stays_small():
    host = start_healthy_host()
    support.save_product()
    support.save_hosts(host_entry("t1", host, requests=1_000_000_000, per_seconds=86_400))
    for _ in range(30):
        finish(support.start(env={"HOME": os.path.abspath("home")}))
        files = pathlib.Path("home/.local/state/collect-passes").iterdir()
        sizes = [file.stat().st_size for file in files]
        assert len(sizes) == 3 and sum(sizes) < 200, sizes


def slow_back_off_outlasts_a_run_that_another_host_fails(status, slow_part):
    asked = threading.Event()
    slow = support.serve(Slow, arrivals=[], status=status, slow_part=slow_part, asked=asked)
    failing = support.serve(Missing, after=asked)
    support.save_product()
    support.save_hosts(host_entry("t1", slow), host_entry("t2", failing))
    first = support.run(timeout=120)
    assert (first.returncode, first.stdout, first.stderr.splitlines()) == (1, "", [
        "host t1 asks us to wait 600s",
        "collect-passes: host t2: can't get the list of passes: it answered 404",
    ]), first

    support.save_hosts(host_entry("t1", slow))
    second = support.start()
    notice = second.stderr.readline()
    kill(second)
    assert re.fullmatch(r"host t1 asked an earlier run .* has (600|59\d)s left\n", notice), notice
    assert len(slow.arrivals) == 1


support.play(lots_in_a_row_and_then_at_once_share_a_limit)
support.play(back_off_outlasts_a_killed_run_and_a_new_name)
support.play(default_folder_is_made_and_stays_small)
for status, slow_part in [(429, "headers"), (429, "body"), (200, "headers")]:
    support.play(slow_back_off_outlasts_a_run_that_another_host_fails, status, slow_part)
