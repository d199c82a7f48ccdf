#!/usr/bin/env python3
"""A browser wipes every canvas when its graphics process restarts, as after a driver's reset. The
whole picture has to come back. A page test can't cause that, so this drives Chromium itself."""
import fcntl
import functools
import http.server
import json
import os
import shutil
import signal
import subprocess
import sys
import tempfile
import threading
import time

# With reduced motion, every frame is the same. This counts the pixels that differ from the first
# call's, as a share of them all.
WATCHER = """
addEventListener("contextrestored", () => window.wasRestored = true, true)
window.changedShare = () => {
  const canvas = document.querySelector("main > canvas")
  const pen = new OffscreenCanvas(canvas.width, canvas.height).getContext("2d", {alpha: false})
  pen.drawImage(canvas, 0, 0)
  const now = pen.getImageData(0, 0, canvas.width, canvas.height).data
  const first = window.firstPicture ??= now
  let changed = 0
  for (let at = 0; at < now.length; at += 4) {
    changed += [0, 1, 2].some(part => Math.abs(now[at + part] - first[at + part]) > 16)
  }
  return changed / (now.length / 4)
}
window.fewFrames = async () => {
  for (let frame = 0; frame < 5; frame++) await new Promise(requestAnimationFrame)
}
"""


class Chromium:
    def __init__(self, program, profile):
        (its_input, self.output), (self.input, its_output) = os.pipe(), os.pipe()

        # Chromium takes commands on descriptor 3, and answers on 4.
        ends = [fcntl.fcntl(end, fcntl.F_DUPFD, 10) for end in (its_input, its_output)]
        self.process = subprocess.Popen(
            [program, "--headless", "--no-sandbox", "--remote-debugging-pipe",
             "--disable-background-networking", f"--user-data-dir={profile}",
             "--window-size=1100,800", "--force-prefers-reduced-motion", "--use-gl=angle",
             "--use-angle=swiftshader", "--enable-unsafe-swiftshader", "--ignore-gpu-blocklist",
             "--enable-gpu-rasterization"],
            preexec_fn=lambda: (os.dup2(ends[0], 3), os.dup2(ends[1], 4)),
            close_fds=False, stderr=subprocess.DEVNULL)
        self.unread, self.calls, self.tab = b"", 0, {}

    def call(self, method, in_tab=True, **params):
        self.calls += 1
        command = {"id": self.calls, "method": method, "params": params}
        os.write(self.output, json.dumps(command | (self.tab if in_tab else {})).encode() + b"\0")
        while True:
            while b"\0" not in self.unread:
                self.unread += os.read(self.input, 1 << 16)
            text, self.unread = self.unread.split(b"\0", 1)
            if (reply := json.loads(text)).get("id") == self.calls:
                return reply["result"]

    def open(self, address):
        target = self.call("Target.createTarget", url="about:blank")["targetId"]
        self.tab = self.call("Target.attachToTarget", targetId=target, flatten=True)
        self.call("Page.enable")
        self.call("Page.addScriptToEvaluateOnNewDocument", source=WATCHER)
        self.call("Page.navigate", url=address)

    def value_of(self, code):
        return self.call("Runtime.evaluate", expression=code, awaitPromise=True)["result"].get("value")

    def becomes_true(self, code):
        deadline = time.monotonic() + 30
        while not self.value_of(code):
            if time.monotonic() > deadline:
                return False
            time.sleep(0.2)
        return True


def skip(reason):
    with open(os.environ["SKIP_FILE"], "w") as file:
        file.write(reason)
    sys.exit(0)


def check(browser, port):
    browser.open(f"http://127.0.0.1:{port}/?reef=lagoon-2")
    assert browser.becomes_true('document.querySelector("main > canvas")?.width > 300'), "no picture"
    browser.value_of("fewFrames().then(changedShare)")
    browser.call("Browser.crashGpuProcess", in_tab=False)
    if not browser.becomes_true("window.wasRestored"):
        skip("this Chromium doesn't lose a canvas with its graphics process")
    if not browser.becomes_true("fewFrames().then(changedShare).then(share => share < 0.001)"):
        sys.exit(f"{browser.value_of('changedShare()'):.0%} of the picture didn't come back")


def main():
    program = os.environ.get("CHROME") or os.environ.get("CHROME_PATH") or shutil.which("chromium")
    if not program:
        skip("there's no Chromium")
    signal.signal(signal.SIGALRM, lambda *_: sys.exit("Chromium stopped answering"))
    signal.alarm(150)
    files = functools.partial(http.server.SimpleHTTPRequestHandler, directory=os.environ["SITE"])
    server = http.server.ThreadingHTTPServer(("127.0.0.1", 0), files)
    threading.Thread(target=server.serve_forever, daemon=True).start()
    with tempfile.TemporaryDirectory(ignore_cleanup_errors=True) as profile:
        browser = Chromium(program, profile)
        try:
            check(browser, server.server_port)
        finally:
            browser.process.terminate()
            browser.process.wait()


main()
