#!/usr/bin/env python3
# Tries the built program, $PROGRAM, on replies at and over the 256 MiB limit. Each is a valid pass
# and then spaces, so a program that merged the first 256 MiB of a longer one would print a map.
import json

import support

MIB = 1 << 20
LIMIT = 256 * MIB
PASS = json.dumps({"lot": "L1", "wafer": 1, "pass": 1, "dies": [{"x": 0, "y": 0, "bin": 1}]})


def pieces(size):
    yield PASS.encode()
    for at in range(len(PASS), size, MIB):
        yield b" " * min(MIB, size - at)


class Handler(support.Handler):
    protocol_version = "HTTP/1.1"

    def do_GET(self):
        if self.path == "/lots/L1/passes":
            return self.reply(200, b'{"passes": [{"wafer": 1, "pass": 1}]}')

        host = self.server
        is_chunked = host.framing == "chunks"
        host.pass_requests += 1
        self.close_connection = True
        self.send_response(200)
        if host.framing == "length":
            self.send_header("Content-Length", str(host.size))
        if is_chunked:
            self.send_header("Transfer-Encoding", "chunked")
        self.end_headers()
        try:
            for piece in pieces(host.size):
                self.wfile.write(b"%x\r\n%b\r\n" % (len(piece), piece) if is_chunked else piece)
                host.bytes_sent += len(piece)
            if is_chunked:
                self.wfile.write(b"0\r\n\r\n")
        except ConnectionError:
            pass  # The program has stopped reading.


def start_host(framing, size):
    return support.serve(Handler, framing=framing, size=size, pass_requests=0, bytes_sent=0)


def collect(framing, size, other_entries=[], options=[]):
    host = start_host(framing, size)
    support.save_hosts(support.host_entry("t1", host), *other_entries)
    run = support.run("--json", *options)
    assert host.pass_requests == 1, (framing, size, host.pass_requests)

    # It stops reading at the limit. The rest allows for what the sockets can hold.
    assert host.bytes_sent <= LIMIT + 64 * MIB, (framing, size, host.bytes_sent)
    return run


support.save_product()
refusal = "collect-passes: host t1: can't get pass 1 of wafer 1: its reply is over 256 MiB\n"

# With "close", only the connection's closing marks the end of the reply.
for framing in ["length", "chunks", "close"]:
    run = collect(framing, LIMIT)
    assert (run.returncode, run.stderr) == (0, ""), (framing, run)
    assert json.loads(run.stdout)["wafers"][0]["dies"] == [{"x": 0, "y": 0, "bin": 1, "pass": 1}]

    for size in [LIMIT + 1, 8 * LIMIT]:
        run = collect(framing, size)
        assert (run.returncode, run.stdout, run.stderr) == (1, "", refusal), (framing, size, run)

archive = support.host_entry("t2", start_host("length", LIMIT))
run = collect("length", LIMIT + 1, [archive], ["--skip-unreadable"])
warning = "warning: skipped pass 1 of wafer 1 on host t1: its reply is over 256 MiB\n"
assert (run.returncode, run.stderr) == (0, warning), run
assert json.loads(run.stdout)["wafers"][0]["passes"] == [{"pass": 1, "hosts": ["t2"]}]
