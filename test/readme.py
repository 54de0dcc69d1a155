#!/usr/bin/env python3
# Runs README.md's commands as they're written, on a copy of example/, and compares what they print
# with what it shows. The built program, $PROGRAM, stands for `stet build`, and only the hosts' ports
# are changed.
import json
import os
import pathlib
import re
import shutil
import subprocess

import support  # It keeps these runs out of the user's own state.

project = pathlib.Path(__file__).parent.parent
readme = (project / "README.md").read_text()


def blocks(language):
    return re.findall(rf"^```{language}\n(.*?)^```", readme, re.M | re.S)


def run(command):
    done = subprocess.run(command, shell=True, capture_output=True, text=True, timeout=60)
    return done.returncode, done.stderr, done.stdout


[build_and_map_commands, summary_command, skip_command] = [block.strip() for block in blocks("sh")]
[hosts_json, product_json, summary_json] = blocks("json")
[map_tables, summary_tables, warning] = blocks("text")

# The files and the replies that it shows are the example's own.
assert hosts_json == (project / "example/hosts.json").read_text()
assert product_json == (project / "example/product.json").read_text()
replies = json.loads((project / "example/replies.json").read_text())
shown_replies = re.findall(r"^\| `GET (\S+)` \| `(.*?)`", readme, re.M)
assert len(shown_replies) == 2
for path, body in shown_replies:
    assert json.loads(body) == replies["t2"][path], path

shutil.copytree(project / "example", "example")
free_ports = {"8001": os.environ["PORT"], "8002": str(int(os.environ["PORT"]) + 1)}
moved_hosts = re.sub(r'(?<=:)\d+(?=")', lambda port: free_ports[port[0]], hosts_json)
pathlib.Path("example/hosts.json").write_text(moved_hosts)

build_command, map_command = build_and_map_commands.split("\n", 1)
assert build_command == "stet build"
os.mkdir("tmp")
os.symlink(os.environ["PROGRAM"], "tmp/main")

for command, expected in [
    (map_command, (0, "", map_tables)),
    (summary_command, (4, "", summary_tables)),
    (summary_command + " --json", (4, "", "".join(summary_json.split()) + "\n")),
]:
    outcome = run(command)
    assert outcome == expected, (command, outcome)

# Host t2's copy is skipped, so the map is t1's.
map_after_skip = """Lot L2

Wafer 1: pass 1 from t1

Final bins: 1
x  y  bin  pass
0  0    1     1

Refused retests: 0

Outside the grid: 0
"""
outcome = run(skip_command)
assert outcome == (0, warning, map_after_skip), outcome
