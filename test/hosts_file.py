#!/usr/bin/env python3
# Gives the built program, $PROGRAM, hosts files that it can't use. Only here can a test see the lines
# that the runtime itself prints when the program's limits deny it a file.
import os

import support


def refusal(hosts, state):
    run = support.run("--state", state, hosts=hosts, timeout=60)
    assert (run.returncode, run.stdout) == (2, ""), run
    return run.stderr.splitlines()


support.save_hosts(support.host_entry("t1", support.serve(support.Handler)))
os.mkdir("work")
os.chdir("work")
os.symlink("../hosts.json", "link.json")

for hosts, state in [("../hosts.json", ".."), ("link.json", ".")]:
    reason = f"the hosts file can't be kept in a state folder, so move {hosts} out of {state}"
    assert refusal(hosts, state)[-1] == f"collect-passes: {reason}"

missing = """collect-passes: "gone/hosts.json" can't be read: no such file or folder"""
assert refusal("gone/hosts.json", "state") == [missing]
