"""What the scripts share. A probe is a function in probes/, which works the built site in Chromium."""
import contextlib
import functools
import http.server
import json
import os
import shutil
import signal
import subprocess
import sys
import tempfile
import threading

PROBES = os.path.join(os.path.dirname(os.path.abspath(__file__)), "probes")


class Handler(http.server.SimpleHTTPRequestHandler):
    """Serves the site and the probes from one origin, so that a probe can reach into its frame."""

    def do_GET(self):
        if self.path == "/call":
            return self.send_json(self.server.call)
        if self.path.startswith("/probes/"):
            self.directory, self.path = PROBES, self.path.removeprefix("/probes")
        super().do_GET()

    def do_POST(self):
        body = json.loads(self.rfile.read(int(self.headers["Content-Length"])))
        if self.path == "/devtools":
            return self.send_json(self.server.devtools.ask_tab(body))
        self.server.outcome = body
        self.send_json(None)
        self.server.has_outcome.set()

    def send_json(self, value):
        self.send_response(200)
        self.end_headers()
        self.wfile.write(json.dumps(value).encode())

    def log_message(self, *_):
        pass


class DevTools:
    """Chromium reads commands from its file 3, and replies on file 4. Each ends with a zero byte."""

    def __init__(self, browser):
        self.browser, self.session = browser, None

    def ask(self, command):
        self.browser.stdin.write(json.dumps({"id": 1, **command}).encode() + b"\0")
        self.browser.stdin.flush()
        while True:
            reply = json.loads(b"".join(iter(lambda: self.browser.stdout.read(1) or b"\0", b"\0")))
            if "id" in reply:
                return reply["result"]

    def ask_tab(self, command):
        if not self.session:
            tabs = self.ask({"method": "Target.getTargets"})["targetInfos"]
            tab = next(it["targetId"] for it in tabs if it["url"].endswith("/probes/"))
            attach = {"method": "Target.attachToTarget", "params": {"targetId": tab, "flatten": True}}
            self.session = self.ask(attach)["sessionId"]
        return self.ask({**command, "sessionId": self.session})


@contextlib.contextmanager
def new_browser(file, *flags):
    """Gives `run(name, *args)`, which calls that probe of this file and returns its result.

    Each run starts Chromium on the same profile, and kills it.
    """
    chromium = os.environ.get("CHROME_PATH") or os.environ.get("CHROME") or shutil.which("chromium")
    if not chromium:
        sys.exit("Chromium isn't on the PATH, and CHROME_PATH doesn't name it")

    # Chromium's sandbox won't start for root.
    unsandboxed = ["--no-sandbox"] if os.geteuid() == 0 else []
    handler = functools.partial(Handler, directory=os.environ["SITE"])
    server = http.server.ThreadingHTTPServer(("127.0.0.1", 0), handler)
    threading.Thread(target=server.serve_forever, daemon=True).start()

    def run(name, *args):
        server.call, server.has_outcome = {"file": file, "name": name, "args": args}, threading.Event()
        browser = subprocess.Popen(
            ["sh", "-c", 'exec "$@" 3<&0 4>&1 </dev/null >/dev/null', "sh",
             chromium, "--headless", "--disable-background-networking", f"--user-data-dir={profile}",
             "--remote-debugging-pipe", *unsandboxed, *flags, f"http://127.0.0.1:{server.server_port}/probes/"],
            stdin=subprocess.PIPE, stdout=subprocess.PIPE, stderr=subprocess.DEVNULL, start_new_session=True)
        server.devtools = DevTools(browser)
        try:
            if not server.has_outcome.wait(90):
                sys.exit(f"{name} never finished")
        finally:
            os.killpg(browser.pid, signal.SIGKILL)
            browser.wait()
        if "error" in server.outcome:
            sys.exit(f"{name} failed: {server.outcome['error']}")
        return server.outcome.get("result")

    with tempfile.TemporaryDirectory(ignore_cleanup_errors=True) as profile:
        try:
            yield run
        finally:
            server.shutdown()


def expect(what, found, wanted):
    if found != wanted:
        sys.exit(f"{what}: found {found}, but wanted {wanted}")
