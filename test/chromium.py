"""Serves the built site from a folder, and drives it in a headless Chromium."""

import contextlib
import fcntl
import functools
import http.server
import json
import os
import shutil
import signal
import subprocess
import sys
import tempfile
import threading
import time

FOLDER = "songs/rounds"


class QuietHandler(http.server.SimpleHTTPRequestHandler):
    def do_GET(self):
        if self.path.endswith(".js"):
            time.sleep(self.server.script_delay)
        super().do_GET()

    def log_message(self, *_):
        pass


@contextlib.contextmanager
def serve(site, script_delay=0):
    """Gives the site's address. There's nothing above its folder."""
    with tempfile.TemporaryDirectory() as top:
        shutil.copytree(site, f"{top}/{FOLDER}")
        handler = functools.partial(QuietHandler, directory=top)
        with http.server.ThreadingHTTPServer(("127.0.0.1", 0), handler) as server:
            server.script_delay = script_delay
            threading.Thread(target=server.serve_forever, daemon=True).start()
            yield f"http://127.0.0.1:{server.server_port}/{FOLDER}/"
            server.shutdown()


@contextlib.contextmanager
def start():
    names = [os.environ.get("CHROME_PATH", ""), "chromium", "chromium-browser", "google-chrome"]
    program = next(filter(None, map(shutil.which, names)), None)
    assert program, "Chromium isn't on the PATH"
    signal.signal(signal.SIGALRM, lambda *_: sys.exit("Chromium took too long."))
    signal.alarm(300)

    # Chromium reads commands from descriptor 3, and replies on 4.
    (its_input, commands), (replies, its_output) = os.pipe(), os.pipe()

    def connect_pipes():
        ends = [fcntl.fcntl(end, fcntl.F_DUPFD_CLOEXEC, 5) for end in (its_input, its_output)]
        os.dup2(ends[0], 3)
        os.dup2(ends[1], 4)

    with tempfile.TemporaryDirectory(ignore_cleanup_errors=True) as profile:
        flags = ["--headless", "--remote-debugging-pipe", "--disable-background-networking"]
        if os.geteuid() == 0 or os.environ.get("STET_NO_BROWSER_SANDBOX"):
            flags.append("--no-sandbox")  # Root can't have one.
        process = subprocess.Popen(
            [program, *flags, f"--user-data-dir={profile}", "about:blank"],
            preexec_fn=connect_pipes,
            close_fds=False,
            stdout=subprocess.DEVNULL,
            stderr=subprocess.DEVNULL,
        )
        os.close(its_input)
        os.close(its_output)
        try:
            yield Browser(open(commands, "wb"), open(replies, "rb"))
        finally:
            process.terminate()
            process.wait()


class Browser:
    def __init__(self, commands, replies):
        self.commands, self.replies = commands, replies
        self.last_id = 0
        self.unread = []

    def call(self, method, session=None, **params):
        self.last_id += 1
        command = {"id": self.last_id, "method": method, "params": params}
        if session:
            command["sessionId"] = session
        self.commands.write(json.dumps(command).encode() + b"\0")
        self.commands.flush()
        reply = self.receive(id=self.last_id)
        assert "result" in reply, reply
        return reply["result"]

    def receive(self, **fields):
        """Takes the first message that has these fields, waiting for it if need be."""
        while True:
            for message in self.unread:
                if all(message.get(name) == value for name, value in fields.items()):
                    self.unread.remove(message)
                    return message
            text = bytearray()
            while (byte := self.replies.read(1)) != b"\0":
                assert byte, "Chromium has gone"
                text += byte
            self.unread.append(json.loads(text))


class LiveTab:
    """A blank page on the real clock. Those in one context share their storage."""

    def __init__(self, browser, context):
        self.browser = browser
        target = browser.call("Target.createTarget", url="about:blank", **context)
        self.session = browser.call("Target.attachToTarget", flatten=True, **target)["sessionId"]
        self.call("Page.enable")

    def call(self, method, **params):
        return self.browser.call(method, self.session, **params)

    def finish_loading(self):
        self.browser.receive(sessionId=self.session, method="Page.loadEventFired")

    def evaluate(self, code):
        reply = self.call(
            "Runtime.evaluate", expression=code, userGesture=True, awaitPromise=True, returnByValue=True
        )
        assert "exceptionDetails" not in reply, reply
        return reply["result"].get("value")

    def wait_for(self, condition):
        deadline = time.monotonic() + 20
        while not self.evaluate(condition):
            assert time.monotonic() < deadline, f"this never came true: {condition}"
            time.sleep(0.05)

    def click(self, label):
        buttons = "[...document.querySelectorAll('button')]"
        self.evaluate(f"{buttons}.find(it => it.textContent.trim() == {json.dumps(label)}).click()")

    def texts(self, selector):
        elements = f"[...document.querySelectorAll({json.dumps(selector)})]"
        return self.evaluate(f"{elements}.map(it => it.textContent)")


class Tab(LiveTab):
    """A page with storage of its own, whose clock moves only in `wait`."""

    def __init__(self, browser, address, first_script=""):
        super().__init__(browser, browser.call("Target.createBrowserContext"))
        self.call("Page.addScriptToEvaluateOnNewDocument", source=first_script)
        self.call("Page.navigate", url=address)
        self.finish_loading()
        self.wait(1)

    def wait(self, seconds):
        self.call("Emulation.setVirtualTimePolicy", policy="advance", budget=1000 * seconds)
        self.browser.receive(sessionId=self.session, method="Emulation.virtualTimeBudgetExpired")
