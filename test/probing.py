"""What the scripts share. A probe is JavaScript that works the built site in a frame, in Chromium."""
import contextlib
import functools
import http.server
import json
import os
import shutil
import signal
import subprocess
import sys
import tempfile
import threading

# A probe is the body of a function, and what it returns goes back to the script.
PAGE = """<!doctype html><body><script type="module">
const pause = ms => new Promise(done => setTimeout(done, ms));
const frame = document.body.appendChild(document.createElement("iframe"));
Object.assign(frame, { width: 1100, height: 800 });

async function find(selector) {
  while (!frame.contentDocument.querySelector(selector)) await pause(10);
  return frame.contentDocument.querySelector(selector);
}

// Sends a command of Chromium's DevTools protocol to this tab.
async function devtools(method, params) {
  return await (await fetch("devtools", { method: "POST", body: JSON.stringify({ method, params }) })).json();
}

async function open(sea, number) {
  const address = `?sea=${sea}&chart=${number}`;
  await new Promise(done => Object.assign(frame, { onload: done, src: `./${address}` }));
  await find(`.seas [aria-current][href="${address}"]`);
}

// Each step is a key, or a selector to click, or the name of a square to select.
async function play(steps) {
  for (const step of steps.split(" ")) {
    const press = { key: step, code: `Key${step.toUpperCase()}`, bubbles: true };
    if (step.length > 1) (await find(step.startsWith(".") ? step : `#square-${step}`)).click();
    else (await find(".squares")).dispatchEvent(new frame.contentWindow.KeyboardEvent("keydown", press));
    await pause(20);
  }
}

async function take_hints(count) {
  for (let i = 0; i < count; i++) {
    await play("h .hint>button");
    while (frame.contentDocument.querySelector(".hint")) await pause(10);
  }
}

async function tally() {
  const counts = [...(await find(".seas")).querySelectorAll(".count")].map(it => it.textContent);
  return `${(await find(".tally")).textContent}, ${counts} finished`;
}

const labels = selector => [...frame.contentDocument.querySelectorAll(selector)].map(it => it.ariaLabel).join("; ");

// What `read` gives once that's what's wanted, or else after ten seconds.
async function settled(read, wanted) {
  const deadline = performance.now() + 10000;
  while (await read() != wanted && performance.now() < deadline) await pause(50);
  return await read();
}

// Plays on a chart before the work that a crash took is back, by keeping every database busy.
async function before_rescue(sea, number, steps) {
  let is_over = false;
  for (const { name } of await indexedDB.databases()) {
    const database = await new Promise(done => indexedDB.open(name).onsuccess = it => done(it.target.result));
    const stores = [...database.objectStoreNames];
    const store = database.transaction(stores, "readwrite").objectStore(stores[0]);
    const keep_busy = () => is_over ? database.close() : store.count().onsuccess = keep_busy;
    keep_busy();
  }

  await open(sea, number);
  await play(steps);
  is_over = true;
  await pause(400);
}

async function probe() { %s }
await fetch("seen", { method: "POST", body: JSON.stringify(await probe()) });
</script>"""


class Handler(http.server.SimpleHTTPRequestHandler):
    def do_GET(self):
        if self.path != "/probe":
            return super().do_GET()
        self.send_response(200)
        self.send_header("Content-Type", "text/html; charset=utf-8")
        self.end_headers()
        self.wfile.write((PAGE % self.server.probe).encode())

    def do_POST(self):
        body = json.loads(self.rfile.read(int(self.headers["Content-Length"])))
        if self.path == "/devtools":
            self.send_response(200)
            self.end_headers()
            self.wfile.write(json.dumps(self.server.devtools.ask_tab(body)).encode())
            return
        self.server.seen = body
        self.send_response(204)
        self.end_headers()
        self.server.has_seen.set()

    def log_message(self, *_):
        pass


class DevTools:
    """Chromium reads commands from its file 3, and replies on file 4. Each ends with a zero byte."""

    def __init__(self, browser):
        self.browser, self.session = browser, None

    def ask(self, command):
        self.browser.stdin.write(json.dumps({"id": 1, **command}).encode() + b"\0")
        self.browser.stdin.flush()
        while True:
            reply = json.loads(b"".join(iter(lambda: self.browser.stdout.read(1) or b"\0", b"\0")))
            if "id" in reply:
                return reply["result"]

    def ask_tab(self, command):
        if not self.session:
            tabs = self.ask({"method": "Target.getTargets"})["targetInfos"]
            tab = next(it["targetId"] for it in tabs if it["url"].endswith("/probe"))
            attach = {"method": "Target.attachToTarget", "params": {"targetId": tab, "flatten": True}}
            self.session = self.ask(attach)["sessionId"]
        return self.ask({**command, "sessionId": self.session})


@contextlib.contextmanager
def new_browser(*flags):
    """Gives a function that runs a probe. Each run starts Chromium on the same profile, and kills it."""
    chromium = os.environ.get("CHROME_PATH") or os.environ.get("CHROME") or shutil.which("chromium")
    if not chromium:
        sys.exit("Chromium isn't on the PATH, and CHROME_PATH doesn't name it")

    # Chromium's sandbox won't start for root.
    unsandboxed = ["--no-sandbox"] if os.geteuid() == 0 else []
    handler = functools.partial(Handler, directory=os.environ["SITE"])
    server = http.server.ThreadingHTTPServer(("127.0.0.1", 0), handler)
    threading.Thread(target=server.serve_forever, daemon=True).start()

    def run(probe):
        server.probe, server.has_seen = probe, threading.Event()
        browser = subprocess.Popen(
            ["sh", "-c", 'exec "$@" 3<&0 4>&1 </dev/null >/dev/null', "sh",
             chromium, "--headless", "--disable-background-networking", f"--user-data-dir={profile}",
             "--remote-debugging-pipe", *unsandboxed, *flags, f"http://127.0.0.1:{server.server_port}/probe"],
            stdin=subprocess.PIPE, stdout=subprocess.PIPE, stderr=subprocess.DEVNULL, start_new_session=True)
        server.devtools = DevTools(browser)
        try:
            if not server.has_seen.wait(90):
                sys.exit("the probe never finished")
        finally:
            os.killpg(browser.pid, signal.SIGKILL)
            browser.wait()
        return server.seen

    with tempfile.TemporaryDirectory(ignore_cleanup_errors=True) as profile:
        try:
            yield run
        finally:
            server.shutdown()


def expect(what, found, wanted):
    if found != wanted:
        sys.exit(f"{what}: found {found}, but wanted {wanted}")
