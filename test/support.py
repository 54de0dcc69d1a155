# What the scripts share: fake hosts on real sockets, and the program's input files.
import http.server
import json
import os
import threading

# A script starts in an empty folder, so this keeps its runs out of the user's own state.
os.environ["XDG_STATE_HOME"] = os.path.abspath("state")


class Handler(http.server.BaseHTTPRequestHandler):
    def reply(self, status, body, headers={}):
        self.send_response(status)
        for name, text in {"Content-Length": str(len(body)), **headers}.items():
            self.send_header(name, text)
        self.end_headers()
        self.wfile.write(body)

    def log_message(self, *_):
        pass


# The host listens on a free port, and stops when the script ends.
def serve(handler):
    host = http.server.ThreadingHTTPServer(("127.0.0.1", 0), handler)
    threading.Thread(target=host.serve_forever, daemon=True).start()
    return host


def save(name, value):
    with open(name, "w") as file:
        json.dump(value, file)
