"""Drives the built site in Chromium, for what a page test can't do or hear."""
import contextlib, functools, http.server, json, os, shutil, subprocess, sys, tempfile
import threading, time

# Finds or presses a button by its label. If two share one, as the game's Undo and the whiteboard's
# do, this takes the dialog's, which comes later in the page.
BUTTONS = """
window.button = label => [...document.querySelectorAll("button")]
  .findLast(it => (it.ariaLabel ?? it.textContent) == label)
window.pressButton = label => button(label).click()
"""


class Site(http.server.SimpleHTTPRequestHandler):
    def log_message(self, *_):
        pass


class Tab:
    """Speaks the DevTools protocol, so the page takes its clicks and keys for a person's."""

    def __init__(self, chromium, origin):
        self.chromium, self.origin = chromium, origin
        self.session, self.last_id, self.unread = {}, 0, b""
        target = self.send("Target.createTarget", url="about:blank")
        self.session = self.send("Target.attachToTarget", **target, flatten=True)
        self.send("Page.enable")
        self.add_to_each_page(BUTTONS)
        self.resize(1280, 800)

    def send(self, method, **params):
        self.last_id += 1
        request = {"id": self.last_id, "method": method, "params": params, **self.session}
        self.chromium.stdin.write(json.dumps(request).encode() + b"\0")
        while True:
            while b"\0" not in self.unread:
                self.unread += self.chromium.stdout.read(65536) or sys.exit("Chromium has quit.")
            message, self.unread = self.unread.split(b"\0", 1)
            reply = json.loads(message)
            if reply.get("id") == self.last_id:
                assert "error" not in reply, (method, reply)
                return reply["result"]

    def resize(self, width, height, is_phone=False):
        self.send("Emulation.setDeviceMetricsOverride",
                  width=width, height=height, deviceScaleFactor=1, mobile=is_phone)

    def become_phone(self, width, height):
        self.resize(width, height, is_phone=True)
        self.send("Emulation.setTouchEmulationEnabled", enabled=True, maxTouchPoints=5)

    def add_to_each_page(self, script):
        self.send("Page.addScriptToEvaluateOnNewDocument", source=script)

    def run(self, script):
        reply = self.send("Runtime.evaluate",
                          expression=script, awaitPromise=True, returnByValue=True)
        assert "exceptionDetails" not in reply, (script, reply)
        return reply["result"].get("value")

    def wait_until(self, condition):
        deadline = time.monotonic() + 30
        while not self.run(f"Boolean({condition})"):
            assert time.monotonic() < deadline, f"It never came true that {condition}"
            time.sleep(0.02)

    def visit(self, address):
        self.run("window.isOldPage = true")
        self.send("Page.navigate", url=self.origin + address)
        self.wait_until("!window.isOldPage && document.querySelector('#court')")

    def text(self, selector):
        found = f"document.querySelectorAll({json.dumps(selector)})"
        return self.run(f"[...{found}].map(it => it.innerText).join(' ').replace(/\\s+/g, ' ')")

    def middle_of(self, element):
        box = self.run(f"{element}.getBoundingClientRect().toJSON()")
        return {"x": box["x"] + box["width"] / 2, "y": box["y"] + box["height"] / 2}

    def press_buttons(self, *labels):
        """This is far quicker than the mouse, but the page doesn't take it for a person's press."""
        for label in labels:
            self.run(f"pressButton({json.dumps(label)})")

    def click(self, element):
        """`element` is a script that finds it, such as button('Hint')."""
        at = self.middle_of(element)
        for kind in ["mousePressed", "mouseReleased"]:
            self.send("Input.dispatchMouseEvent", type=kind, button="left", clickCount=1, **at)

    def tap(self, element):
        at = self.middle_of(element)
        self.send("Input.dispatchTouchEvent", type="touchStart", touchPoints=[at])
        self.send("Input.dispatchTouchEvent", type="touchEnd", touchPoints=[])

    def press_enter_on(self, element):
        self.run(f"{element}.focus()")
        self.press("Enter", "Enter", text="\r")

    def press(self, place, typed, **more):
        """`place` is a code such as KeyW, and `typed` is what this keyboard calls that key."""
        self.send("Input.dispatchKeyEvent", type="keyDown", code=place, key=typed, **more)
        self.send("Input.dispatchKeyEvent", type="keyUp", code=place, key=typed)


@contextlib.contextmanager
def open_tab():
    program = (os.environ.get("CHROME_PATH") or os.environ.get("CHROME")
               or shutil.which("chromium") or shutil.which("google-chrome"))
    if not program:
        with open(os.environ["SKIP_FILE"], "w") as reason:
            reason.write("It needs Chromium.")
        sys.exit()

    handler = functools.partial(Site, directory=os.environ["SITE"])
    server = http.server.ThreadingHTTPServer(("127.0.0.1", 0), handler)
    threading.Thread(target=server.serve_forever, daemon=True).start()
    with tempfile.TemporaryDirectory(ignore_cleanup_errors=True) as profile:
        # Chromium's sandbox won't start as root.
        flags = ["--no-sandbox"] if os.geteuid() == 0 else []
        flags += ["--headless", "--disable-background-networking", f"--user-data-dir={profile}"]
        flags += ["--mute-audio", "--remote-debugging-pipe"]

        # It takes requests on descriptor 3, replies on 4, and quits when they're closed.
        command = ["sh", "-c", 'exec "$@" 3<&0 4>&1 >/dev/null 2>&1', "sh", program, *flags]
        with subprocess.Popen(command, bufsize=0,
                              stdin=subprocess.PIPE, stdout=subprocess.PIPE) as chromium:
            yield Tab(chromium, f"http://127.0.0.1:{server.server_port}")
