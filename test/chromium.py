"""Drives the built page in Chromium, for what a page test can't do. The scripts here share it."""
import contextlib
import fcntl
import functools
import http.server
import json
import os
import select
import shutil
import subprocess
import sys
import tempfile
import threading
import time

STORAGE_KEY = "bags-on-the-board"
PATIENCE_SECONDS = 60


def expect(found, wanted, what):
    if found != wanted:
        sys.exit(f"{what}: wanted {wanted!r}, but found {found!r}")


def expect_soon(look, wanted, what):
    deadline = time.monotonic() + PATIENCE_SECONDS
    while (found := look()) != wanted and time.monotonic() < deadline:
        time.sleep(0.05)
    expect(found, wanted, what)


def start_clock():
    """Gives a function that waits until so many milliseconds from now, and gives that time."""
    began = time.time()

    def at(ms):
        time.sleep(max(0, began + ms / 1000 - time.time()))
        return began + ms / 1000

    return at


class Site(http.server.SimpleHTTPRequestHandler):
    def log_message(self, *_):
        pass


@contextlib.contextmanager
def open_browser(*flags, site=Site):
    """Serves the built site, and starts a browser that has kept nothing."""
    program = os.environ.get("CHROME_PATH") or shutil.which("chromium")
    if program is None:
        with open(os.environ["SKIP_FILE"], "w") as reason:
            reason.write("Chromium wasn't found")
        sys.exit(0)

    handler = functools.partial(site, directory=os.environ["SITE"])
    with http.server.ThreadingHTTPServer(("127.0.0.1", 0), handler) as server:
        threading.Thread(target=server.serve_forever, daemon=True).start()
        with tempfile.TemporaryDirectory(ignore_cleanup_errors=True) as profile:
            command = [program, "--headless", "--no-sandbox", f"--user-data-dir={profile}", *flags]
            browser = Browser(command, f"http://127.0.0.1:{server.server_port}/")
            try:
                yield browser
            finally:
                browser.close()
                server.shutdown()


class Browser:
    def __init__(self, command, address):
        self.address, self.last_id, self.unread = address, 0, b""
        (commands, self.sending), (self.receiving, replies) = os.pipe(), os.pipe()

        # Chromium speaks the DevTools protocol on descriptors 3 and 4.
        def connect():
            ends = [fcntl.fcntl(end, fcntl.F_DUPFD_CLOEXEC, 5) for end in (commands, replies)]
            os.dup2(ends[0], 3)
            os.dup2(ends[1], 4)

        self.process = subprocess.Popen(
            [*command, "--remote-debugging-pipe", "about:blank"],
            preexec_fn=connect,
            close_fds=False,
            stdout=subprocess.DEVNULL,
            stderr=subprocess.DEVNULL,
        )
        os.close(commands)
        os.close(replies)

    def close(self):
        os.close(self.sending)
        try:
            self.process.wait(10)
        except subprocess.TimeoutExpired:
            self.process.kill()

    def send(self, method, session=None, **params):
        """Doesn't wait for the reply, which a busy page would hold up."""
        self.last_id += 1
        message = {"id": self.last_id, "method": method, "params": params}
        if session is not None:
            message["sessionId"] = session
        os.write(self.sending, json.dumps(message).encode() + b"\0")

    def call(self, method, session=None, **params):
        self.send(method, session, **params)
        while (reply := self.receive()).get("id") != self.last_id:
            pass
        if "error" in reply:
            raise RuntimeError(f"{method}: {reply['error']}")
        return reply["result"]

    def receive(self):
        while b"\0" not in self.unread:
            is_ready = select.select([self.receiving], [], [], PATIENCE_SECONDS)[0]
            more = os.read(self.receiving, 1 << 20) if is_ready else b""
            if not more:
                sys.exit("Chromium stopped answering")
            self.unread += more
        message, self.unread = self.unread.split(b"\0", 1)
        return json.loads(message)

    def open_tab(self, width=1280, height=800, density=1):
        target = self.call("Target.createTarget", url="about:blank")["targetId"]
        tab = Tab(self, self.call("Target.attachToTarget", targetId=target, flatten=True))
        tab.resize(width, height, density)
        tab.open_game()
        return tab

    def open_new_match(self, **window):
        tab = self.open_tab(**window)
        tab.run("localStorage.clear()")
        tab.reload()
        return tab


class Tab:
    def __init__(self, browser, attached):
        self.browser = browser
        self.call = functools.partial(browser.call, session=attached["sessionId"])
        self.send = functools.partial(browser.send, session=attached["sessionId"])

    def resize(self, width, height, density):
        self.call(
            "Emulation.setDeviceMetricsOverride",
            width=width, height=height, deviceScaleFactor=density, mobile=False,
        )

    def run(self, script):
        reply = self.call(
            "Runtime.evaluate", expression=script, returnByValue=True, awaitPromise=True
        )
        if "exceptionDetails" in reply:
            raise RuntimeError(f"{script}: {reply['exceptionDetails']}")
        return reply["result"].get("value")

    def load(self, method, **params):
        """Takes a step that puts another page in the tab, and waits for that page."""
        before = self.run("performance.timeOrigin")
        self.call(method, **params)

        def has_loaded():
            # A question that's asked between two pages gets no answer.
            with contextlib.suppress(RuntimeError):
                return self.run(
                    f"performance.timeOrigin != {before} && document.readyState == 'complete'"
                )

        expect_soon(has_loaded, True, "whether the next page has loaded")

    def open_game(self):
        self.load("Page.navigate", url=self.browser.address)
        self.wait_for_game()

    def reload(self):
        self.load("Page.reload")
        self.wait_for_game()

    def wait_for_game(self):
        expect_soon(lambda: self.texts("h1"), ["Bags on the Board"], "the title")

    def kept(self):
        return json.loads(self.run(f"localStorage.getItem('{STORAGE_KEY}')"))

    def keep(self, match):
        self.run(f"localStorage.setItem('{STORAGE_KEY}', {json.dumps(json.dumps(match))})")

    def texts(self, selector):
        return self.run(f"[...document.querySelectorAll('{selector}')].map(it => it.textContent)")

    def middle_of(self, text):
        """Where the button or the title with this text is."""
        return self.run(f"""{{
            const box = [...document.querySelectorAll('button, h1')]
                .find(it => it.textContent == {json.dumps(text)}).getBoundingClientRect();
            [box.x + box.width / 2, box.y + box.height / 2]
        }}""")

    def click_at(self, x, y):
        for kind in ["mousePressed", "mouseReleased"]:
            self.call("Input.dispatchMouseEvent", type=kind, x=x, y=y, button="left", clickCount=1)

    def click(self, text):
        self.click_at(*self.middle_of(text))

    def press(self, key, key_code, **details):
        for kind in ["keyDown", "keyUp"]:
            self.call(
                "Input.dispatchKeyEvent",
                type=kind, key=key, code=key, windowsVirtualKeyCode=key_code, **details,
            )
