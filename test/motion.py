#!/usr/bin/env python3
"""Asks Chromium what the built site's style sheets set moving, which a page test can't see."""
import functools
import http.server
import json
import os
import shutil
import signal
import subprocess
import sys
import tempfile
import threading

# The first chart, with all but C1 drawn.
LOGBOOK = {"entries": {"hauraki-1": {"winds": ".3243334444555556"}}}

# It opens the page in a frame, finishes the chart, and posts what moves before and after.
PROBE = """<!doctype html><body><script type="module">
const pause = ms => new Promise(done => setTimeout(done, ms));
localStorage.setItem("logbook", JSON.stringify(%s));
const frame = document.body.appendChild(document.createElement("iframe"));
Object.assign(frame, { width: 1100, height: 800, src: "./" });

async function find(selector) {
  while (!frame.contentDocument.querySelector(selector)) await pause(10);
  return frame.contentDocument.querySelector(selector);
}

// A fade isn't motion, and nor is a change that's over within a frame.
const fades = /opacity|fill|color|filter|shadow/;
function moving() {
  const found = frame.contentDocument.getAnimations()
    .filter(it => !fades.test(it.transitionProperty ?? ""))
    .map(it => [it.animationName ?? it.transitionProperty, it.effect.getComputedTiming().activeDuration])
    .filter(([_, ms]) => ms > 16)
    .map(([name, ms]) => ms == Infinity ? `endless ${name}` : name);
  return [...new Set(found)].sort();
}

async function look() {
  const stream = frame.contentWindow.getComputedStyle(await find(".streams path"));
  return { moving: moving(), has_still_streams: stream.animationName == "none" && stream.strokeOpacity > 0 };
}

await find("[aria-label='C5: west']");
(await find(".flock [aria-pressed='false']")).click();
await pause(0);
const playing = await look();
(await find("#square-C1")).click();
(await find("[aria-label='Wind in C1'] [aria-label='Blow south']")).click();
await find(".finished");
await fetch("seen", { method: "POST", body: JSON.stringify({ playing, finished: await look() }) });
</script>""" % json.dumps(LOGBOOK)


class Handler(http.server.SimpleHTTPRequestHandler):
    def do_GET(self):
        if self.path != "/probe":
            return super().do_GET()
        self.send_response(200)
        self.send_header("Content-Type", "text/html")
        self.end_headers()
        self.wfile.write(PROBE.encode())

    def do_POST(self):
        self.server.seen = json.loads(self.rfile.read(int(self.headers["Content-Length"])))
        self.send_response(204)
        self.end_headers()
        self.server.has_seen.set()

    def log_message(self, *_):
        pass


def look(chromium, flags):
    handler = functools.partial(Handler, directory=os.environ["SITE"])
    server = http.server.ThreadingHTTPServer(("127.0.0.1", 0), handler)
    server.has_seen = threading.Event()
    threading.Thread(target=server.serve_forever, daemon=True).start()
    with tempfile.TemporaryDirectory(ignore_cleanup_errors=True) as profile:
        # Chromium's sandbox won't start for root.
        unsandboxed = ["--no-sandbox"] if os.geteuid() == 0 else []
        browser = subprocess.Popen(
            [chromium, "--headless", "--disable-background-networking", f"--user-data-dir={profile}",
             *unsandboxed, *flags, f"http://127.0.0.1:{server.server_port}/probe"],
            stdout=subprocess.DEVNULL, stderr=subprocess.DEVNULL, start_new_session=True)
        try:
            if not server.has_seen.wait(90):
                sys.exit("the probe never finished the chart")
        finally:
            os.killpg(browser.pid, signal.SIGKILL)
            browser.wait()
            server.shutdown()
    return server.seen


def expect(what, found, wanted):
    if found != wanted:
        sys.exit(f"{what}: found {found}, but wanted {wanted}")


chromium = os.environ.get("CHROME_PATH") or os.environ.get("CHROME") or shutil.which("chromium")
if not chromium:
    sys.exit("Chromium isn't on the PATH, and CHROME_PATH doesn't name it")

# The usual page shows that the probe can see motion. Only a finished chart streams for good.
usual = look(chromium, [])
expect("gusts in play", "stream" in usual["playing"]["moving"], True)
expect("endless in play", [it for it in usual["playing"]["moving"] if "endless" in it], [])
expect("streams at the finish", "endless stream" in usual["finished"]["moving"], True)

reduced = look(chromium, ["--force-prefers-reduced-motion"])
for stage in ["playing", "finished"]:
    expect(f"reduced motion, {stage}", reduced[stage], {"moving": [], "has_still_streams": True})
