#!/usr/bin/env python3
# Runs README.md's examples on the built program, $PROGRAM. The commands, both files, host t2's
# replies and the outputs are all read from README.md. Only the hosts' ports are changed.
import json
import os
import pathlib
import re
import subprocess

import support

readme = (pathlib.Path(__file__).parent.parent / "README.md").read_text()
[map_arguments, summary_arguments, skip_arguments] = re.findall(r"^    tmp/main (.*)$", readme, re.M)
[hosts_json, product_json, summary_json] = re.findall(r"^```json\n(.*?)^```", readme, re.M | re.S)
[map_tables, summary_tables, warning] = re.findall(r"^```text\n(.*?)^```", readme, re.M | re.S)

first_pass = [{"x": 0, "y": 0, "bin": 1}, {"x": 1, "y": 0, "bin": 7}, {"x": 2, "y": 0, "bin": 1}]
replies_by_port = {
    8001: {
        "/lots/L1/passes": json.dumps({"passes": [{"wafer": 1, "pass": 1}]}),
        "/lots/L1/wafers/1/passes/1":
            json.dumps({"lot": "L1", "wafer": 1, "pass": 1, "dies": first_pass}),
    },
    8002: dict(re.findall(r"^\| `GET (\S+)` \| `(.*?)`", readme, re.M)),
}


class Handler(support.Handler):
    def do_GET(self):
        if self.path not in self.server.replies:
            return self.reply(404, b"")
        self.reply(200, self.server.replies[self.path].encode())


for port, replies in replies_by_port.items():
    host = support.serve(Handler)
    host.replies = replies
    hosts_json = hosts_json.replace(f':{port}"', f':{host.server_port}"')

pathlib.Path("hosts.json").write_text(hosts_json)
pathlib.Path("product.json").write_text(product_json)

for arguments, code, output in [
    (map_arguments, 0, map_tables),
    (summary_arguments, 4, summary_tables),
    (summary_arguments + " --json", 4, "".join(summary_json.split()) + "\n"),
]:
    command = [os.environ["PROGRAM"], *arguments.split()]
    run = subprocess.run(command, capture_output=True, text=True, timeout=60)
    assert (run.returncode, run.stderr, run.stdout) == (code, "", output), run

# Host t2 now lists pass 1 too, but doesn't have it.
both_passes = [{"wafer": 1, "pass": 1}, {"wafer": 1, "pass": 2}]
replies_by_port[8002]["/lots/L1/passes"] = json.dumps({"passes": both_passes})
command = [os.environ["PROGRAM"], *skip_arguments.split()]
run = subprocess.run(command, capture_output=True, text=True, timeout=60)
assert (run.returncode, run.stderr, run.stdout) == (0, warning, map_tables), run
