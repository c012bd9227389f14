"""Drives the built site in Chromium, for what Stet's page tests can't do.

Each script beside this one imports it, and checks the one thing that its name says. It talks to the
browser by the DevTools protocol, on a pipe.
"""
import contextlib
import dataclasses
import functools
import http.server
import json
import os
import pathlib
import signal
import subprocess
import sys
import tempfile
import threading

font_sizes = range(16, 25)

# Just above each of these, a style sheet gives something more room than it had, and its neighbor less.
edge_widths = [601, 701, 769, 1121, 1700]


def draw_screens(rng):
    """For each font size: the narrowest screen, an edge, any phone and any width at all."""
    for font_size in font_sizes:
        for width in [340, rng.choice(edge_widths), rng.randint(341, 600), rng.randint(601, 1400)]:
            yield dict(width=width, font_size=font_size, height=rng.choice([700, 1000]), has_touch=rng.random() < 0.5)


@dataclasses.dataclass
class Kept:
    """A JavaScript object that lasts until the page is next loaded."""
    id: str


class Tab:
    def __init__(self, browser, address):
        self.browser = browser
        self.address = address
        self.faults = []
        self.session = None
        self.motion = "reduce"  # So nothing is measured on its way.
        target = self.call("Target.createTarget", url="about:blank")["targetId"]
        self.session = self.call("Target.attachToTarget", targetId=target, flatten=True)["sessionId"]
        self.call("Page.enable")
        sources = [pathlib.Path(__file__).with_name(name).read_text() for name in ["boxes.js", "pixels.js"]]
        self.call("Page.addScriptToEvaluateOnNewDocument", source="\n".join(sources))
        self.find_window()
        self.force_colors(None)
        self.set_screen(1280)

    def send(self, method, **params):
        message = {"id": 1, "method": method, "params": params}
        if self.session:
            message["sessionId"] = self.session
        self.browser.stdin.write(json.dumps(message).encode() + b"\0")
        self.browser.stdin.flush()

    def receive(self, is_wanted):
        text = bytearray()
        while waiting := self.browser.stdout.peek():
            text += self.browser.stdout.read(waiting.find(b"\0") + 1 or len(waiting))
            if text.endswith(b"\0"):
                message = json.loads(text[:-1])
                text.clear()
                if "error" in message:
                    raise RuntimeError(message["error"])
                if is_wanted(message):
                    return message
        raise RuntimeError("Chromium has gone.")

    def call(self, method, **params):
        self.send(method, **params)
        return self.receive(lambda message: "id" in message)["result"]

    def find_window(self):
        """Each page that's loaded has a new window, on which its functions are called."""
        self.window = self.call("Runtime.evaluate", expression="window")["result"]["objectId"]

    def call_in_page(self, function, arguments, by_value):
        reply = self.call(
            "Runtime.callFunctionOn", functionDeclaration=function, objectId=self.window,
            arguments=[{"objectId": it.id} if isinstance(it, Kept) else {"value": it} for it in arguments],
            awaitPromise=True, returnByValue=by_value,
        )
        if "exceptionDetails" in reply:
            raise RuntimeError(reply["result"].get("description"))
        return reply["result"]

    def run(self, function, *arguments):
        """Calls a JavaScript function in the page, and returns its answer."""
        return self.call_in_page(function, arguments, by_value=True).get("value")

    def keep(self, function, *arguments):
        """The same, but the answer stays in the page, to be passed to other functions there."""
        return Kept(self.call_in_page(function, arguments, by_value=False)["objectId"])

    def expect(self, what, found, wanted):
        if found != wanted:
            colors = f", forced {self.theme}" if self.theme else ""
            self.faults.append(f"At {self.screen}{colors}, {what}: {found}, and not {wanted}")

    def expect_in_sight(self, selector):
        """Every word, mark and bar in it is whole and uncovered, and nothing scrolls sideways."""
        self.expect(f"out of sight in {selector}", self.run("outOfSight", selector)[:3], [])

    def set_screen(self, width, font_size=16, height=800, has_touch=False):
        """The font size is the browser's own setting, in which 16 is usual and 24 is “Very large”.

        Without a touch screen, a scroll bar takes some of the width.
        """
        self.screen = f"{width} by {height}{' with touch' if has_touch else ''}, font size {font_size}"
        self.call("Emulation.setTouchEmulationEnabled", enabled=has_touch)
        self.call("Emulation.setScrollbarsHidden", hidden=has_touch)
        self.call("Emulation.setDeviceMetricsOverride", width=width, height=height, deviceScaleFactor=1, mobile=False)
        self.call("Page.setFontSizes", fontSizes={"standard": font_size})
        self.wait_until(f"matchMedia('(width: {width}px) and (height: {height / font_size}em)').matches")

    def force_colors(self, theme):
        """The theme is "light", "dark" or None."""
        self.theme = theme
        features = {
            "forced-colors": "active" if theme else "none",
            "prefers-color-scheme": theme or "light",
            "prefers-reduced-motion": self.motion,
        }
        self.call("Emulation.setEmulatedMedia", features=[{"name": n, "value": v} for n, v in features.items()])

    def hold_animations(self):
        """From now on the page has its animations, and each waits at its start, however slow this machine is."""
        self.motion = "no-preference"
        self.force_colors(self.theme)
        self.call("Animation.enable")
        self.call("Animation.setPlaybackRate", playbackRate=0)

    def take_picture(self):
        """Returns a picture of the top of the page, for the functions in pixels.js."""
        self.run("() => scrollTo(0, 0)")
        return self.keep("decodePicture", self.call("Page.captureScreenshot")["data"])

    def load(self):
        self.send("Page.navigate", url=self.address)
        self.receive(lambda message: message.get("method") == "Page.loadEventFired")
        self.find_window()
        self.wait_for("main")

    def wait_until(self, condition):
        self.run("""async () => {
          for (let tries = 0; !(%s); tries++) {
            if (tries == 3000) throw new Error("It never came true that " + %s)
            await new Promise(done => setTimeout(done, 10))
          }
        }""" % (condition, json.dumps(condition)))

    def wait_for(self, selector):
        self.wait_until(f"document.querySelector({json.dumps(selector)})")

    def has(self, selector):
        return self.run("selector => document.querySelector(selector) != null", selector)

    def click(self, selector, shift=False, count=1):
        """With a count of 2, this is the second click of a double click."""
        self.wait_for(selector)
        self.run("""async (selector, shiftKey, detail) => {
          document.querySelector(selector).dispatchEvent(new MouseEvent("click", { bubbles: true, shiftKey, detail }))
          await new Promise(requestAnimationFrame)
        }""", selector, shift, count)

    def texts(self, selector):
        return self.run("selector => [...document.querySelectorAll(selector)].map(it => it.innerText)", selector)

    def start(self, deal, names=None):
        """For a game with friends, give each seat's name, or None for the computer."""
        self.load()
        seating = {"with_friends": names} if names else "for_one"
        saved = json.dumps({"diary": {"deal": deal, "seating": seating}})
        self.run("saved => localStorage.setItem('worth-keeping', saved)", saved)
        self.load()

    def choose(self, is_buried):
        """Takes the first thing in the pack."""
        self.click("#card-0")
        self.click(".bury" if is_buried else ".enjoy")
        self.wait_for(".prompt, .year-end, .cover")

    def play(self, picks, burials=(2, 6, 7, 11, 16)):
        """Plays these picks of a game for one. They're numbered from 1."""
        for pick in picks:
            self.choose(pick in burials)

    def lift_cover(self):
        self.click(".cover button:enabled")
        self.wait_for("#card-0")

    def wait_fifty_years(self):
        self.click(".year-end button")
        self.wait_for(".time-lapse")

    def see_the_museum(self):
        self.wait_fifty_years()
        self.load()  # A reload goes straight to the finished display.


class Files(http.server.SimpleHTTPRequestHandler):
    def log_message(self, *arguments):
        pass


@contextlib.contextmanager
def open_tab():
    """The script fails at the end if any of the tab's expectations did."""
    server = http.server.ThreadingHTTPServer(("127.0.0.1", 0), functools.partial(Files, directory=os.environ["SITE"]))
    threading.Thread(target=server.serve_forever, daemon=True).start()
    with tempfile.TemporaryDirectory(ignore_cleanup_errors=True) as profile:
        command = [os.environ.get("CHROME_PATH", "chromium"), "--headless", "--remote-debugging-pipe"]
        command.append(f"--user-data-dir={profile}")
        if os.geteuid() == 0:
            command.append("--no-sandbox")  # Chromium won't start as root without this.

        # Chromium listens on descriptor 3, and answers on 4.
        browser = subprocess.Popen(
            ["sh", "-c", 'exec "$@" 3<&0 4>&1 >/dev/null 2>&1', "sh", *command],
            stdin=subprocess.PIPE, stdout=subprocess.PIPE, start_new_session=True,
        )
        try:
            tab = Tab(browser, f"http://127.0.0.1:{server.server_port}/")
            yield tab
        finally:
            os.killpg(browser.pid, signal.SIGKILL)
            browser.wait()

    if tab.faults:
        sys.exit("\n".join(tab.faults[:20] + [f"That's {len(tab.faults)} faults in all."]))
