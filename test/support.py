# What the scripts share: fake hosts on real sockets, the program's input files, and running it.
import http.server
import json
import os
import subprocess
import tempfile
import threading

# A script starts in an empty folder, so this keeps its runs out of the user's own state.
os.environ["XDG_STATE_HOME"] = os.path.abspath("state")


# Calls a scenario in an empty folder, with a state folder of its own, so it can't depend on another.
def play(scenario, *arguments):
    outer = os.getcwd()
    os.chdir(tempfile.mkdtemp(prefix=scenario.__name__, dir=outer))
    os.environ["XDG_STATE_HOME"] = os.path.abspath("state")
    scenario(*arguments)
    os.chdir(outer)


class Handler(http.server.BaseHTTPRequestHandler):
    def reply(self, status, body, headers={}):
        self.send_response(status)
        for name, text in {"Content-Length": str(len(body)), **headers}.items():
            self.send_header(name, text)
        self.end_headers()
        self.wfile.write(body)

    def reply_json(self, status, value, headers={}):
        self.reply(status, json.dumps(value).encode(), headers)

    def log_message(self, *_):
        pass


# The host listens on a free port, and stops when the script ends. It has the given fields, which
# the handler finds on `self.server`.
def serve(handler, **fields):
    host = http.server.ThreadingHTTPServer(("127.0.0.1", 0), handler)
    vars(host).update(fields)
    threading.Thread(target=host.serve_forever, daemon=True).start()
    return host


def save(name, value):
    with open(name, "w") as file:
        json.dump(value, file)


def host_entry(name, host, requests=9, per_seconds=1):
    url = f"http://127.0.0.1:{host.server_port}"
    return {"name": name, "url": url, "limit": {"requests": requests, "per_seconds": per_seconds}}


def save_hosts(*entries):
    save("hosts.json", {"hosts": entries})


# The grid is a square, with this many dies on a side.
def save_product(side=1, bins=[], **keys):
    grid = {"min_x": 0, "max_x": side - 1, "min_y": 0, "max_y": side - 1}
    save("product.json", {"grid": grid, "bins": bins, **keys})


# Whether no period of this many seconds has more than that many of these times.
def is_under_limit(times, requests, per_seconds):
    return all(later - earlier > per_seconds for earlier, later in zip(times, times[requests:]))


def command(options, lot="L1", hosts="hosts.json"):
    return [os.environ["PROGRAM"], lot, "--hosts", hosts, "--product", "product.json", *options]


# Runs the built program to its end.
def run(*options, hosts="hosts.json", timeout=300):
    words = command(options, hosts=hosts)
    return subprocess.run(words, capture_output=True, text=True, timeout=timeout)


def start(*options, lot="L1", env=None):
    pipe = subprocess.PIPE
    return subprocess.Popen(command(options, lot), stdout=pipe, stderr=pipe, text=True, env=env)
