#!/usr/bin/env python3
# with_hosts.py COMMAND...
#
# Stands in for the tester hosts in hosts.json while a command runs, and exits with its exit code.
# Each host serves its part of replies.json, and answers 404 to anything else.
import http.server
import json
import pathlib
import subprocess
import sys
import threading
import urllib.parse


class Handler(http.server.BaseHTTPRequestHandler):
    def do_GET(self):
        if self.path not in self.server.replies:
            return self.send_error(404)

        body = json.dumps(self.server.replies[self.path]).encode()
        self.send_response(200)
        self.send_header("Content-Length", str(len(body)))
        self.end_headers()
        self.wfile.write(body)

    def log_message(self, *_):
        pass


def load(name):
    return json.loads((pathlib.Path(__file__).parent / name).read_text())


if len(sys.argv) < 2:
    sys.exit("usage: with_hosts.py COMMAND...")

for entry in load("hosts.json")["hosts"]:
    port = urllib.parse.urlsplit(entry["url"]).port
    host = http.server.ThreadingHTTPServer(("127.0.0.1", port), Handler)
    host.replies = load("replies.json")[entry["name"]]
    threading.Thread(target=host.serve_forever, daemon=True).start()

sys.exit(subprocess.call(sys.argv[1:]))
