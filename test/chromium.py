"""Drives Chromium itself, for the scripts that need something which a page test can't do."""
import contextlib
import fcntl
import functools
import http.server
import json
import os
import shutil
import signal
import subprocess
import sys
import tempfile
import threading
import time


class Chromium:
    def __init__(self, program, profile, flags):
        (its_input, self.output), (self.input, its_output) = os.pipe(), os.pipe()

        # Chromium takes commands on descriptor 3, and answers on 4.
        ends = [fcntl.fcntl(end, fcntl.F_DUPFD, 10) for end in (its_input, its_output)]
        self.process = subprocess.Popen(
            [program, "--headless", "--no-sandbox", "--remote-debugging-pipe",
             "--disable-background-networking", f"--user-data-dir={profile}",
             "--window-size=1100,800", "--force-prefers-reduced-motion", *flags],
            preexec_fn=lambda: (os.dup2(ends[0], 3), os.dup2(ends[1], 4)),
            close_fds=False, stderr=subprocess.DEVNULL)
        self.unread, self.calls, self.tab = b"", 0, {}

    def call(self, method, in_tab=True, **params):
        self.calls += 1
        command = {"id": self.calls, "method": method, "params": params}
        os.write(self.output, json.dumps(command | (self.tab if in_tab else {})).encode() + b"\0")
        while True:
            while b"\0" not in self.unread:
                self.unread += os.read(self.input, 1 << 16)
            text, self.unread = self.unread.split(b"\0", 1)
            if (reply := json.loads(text)).get("id") == self.calls:
                return reply["result"]

    def open(self, address, script):
        target = self.call("Target.createTarget", url="about:blank")["targetId"]
        self.tab = self.call("Target.attachToTarget", targetId=target, flatten=True)
        self.call("Page.enable")
        self.call("Page.addScriptToEvaluateOnNewDocument", source=script)
        self.call("Page.navigate", url=address)

    def value_of(self, code):
        reply = self.call("Runtime.evaluate", expression=code,
                          awaitPromise=True, returnByValue=True)
        return None if "exceptionDetails" in reply else reply["result"].get("value")

    def becomes_true(self, code):
        deadline = time.monotonic() + 30
        while not self.value_of(code):
            if time.monotonic() > deadline:
                return False
            time.sleep(0.2)
        return True


def skip(reason):
    with open(os.environ["SKIP_FILE"], "w") as file:
        file.write(reason)
    sys.exit(0)


class QuietFiles(http.server.SimpleHTTPRequestHandler):
    def log_message(self, *_):
        pass


@contextlib.contextmanager
def serve_site(flags=()):
    """Gives a browser, and the built site's address."""
    program = os.environ.get("CHROME") or os.environ.get("CHROME_PATH") or shutil.which("chromium")
    if not program:
        skip("there's no Chromium")
    signal.signal(signal.SIGALRM, lambda *_: sys.exit("Chromium stopped answering"))
    signal.alarm(150)
    files = functools.partial(QuietFiles, directory=os.environ["SITE"])
    server = http.server.ThreadingHTTPServer(("127.0.0.1", 0), files)
    threading.Thread(target=server.serve_forever, daemon=True).start()
    with tempfile.TemporaryDirectory(ignore_cleanup_errors=True) as profile:
        browser = Chromium(program, profile, flags)
        try:
            yield browser, f"http://127.0.0.1:{server.server_port}"
        finally:
            browser.process.terminate()
            browser.process.wait()
