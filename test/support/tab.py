"""Opens the built game in Chromium, and reads back the pixels that a player would see.

A page test in Stet can't do that: it has no colors for an SVG, counts a transparent element as
visible, and holds animations still. Here time passes only in `wait`, for the game and its
animations alike, so a slow machine sees what a fast one does.
"""
import base64
import collections
import http.server
import json
import os
import shutil
import statistics
import subprocess
import tempfile
import threading

# This runs in the page before the game does.
HELPERS = """
localStorage.clear()
localStorage.muted = "true"
let now = 0, lastRequest = 0, requests = new Map()
requestAnimationFrame = callback => { requests.set(++lastRequest, callback); return lastRequest }
cancelAnimationFrame = request => requests.delete(request)

async function wait(ms) {
  for (const end = now + ms; now < end; ) {
    now += 100
    const due = requests
    requests = new Map()
    for (const callback of due.values()) callback(now)
    await new Promise(done => setTimeout(done))
    for (const animation of document.getAnimations()) {
      if (animation.playState == "running") animation.currentTime += 100
    }
  }
}

function texts(selector) {
  return [...document.querySelectorAll(selector)].map(element => element.textContent)
}

function boxes(selector) {
  return [...document.querySelectorAll(selector)].map(element => {
    const { left, top, right, bottom } = element.getBoundingClientRect()
    return [left, top, right, bottom].map(Math.round)
  })
}

function lines(selector) {
  return [...document.querySelectorAll(selector)].map(element => {
    const words = new Range()
    words.selectNodeContents(element)
    return [...words.getClientRects()].map(line => [line.left, line.top, line.right, line.bottom])
  })
}

function typeSizes(selector) {
  return [...document.querySelectorAll(selector)].map(text => {
    const { a, b } = text.getScreenCTM()
    return parseFloat(getComputedStyle(text).fontSize) * Math.hypot(a, b)
  })
}

async function pixels(png, boxes) {
  const file = new Blob([Uint8Array.from(atob(png), letter => letter.charCodeAt())])
  const picture = await createImageBitmap(file)
  const pen = new OffscreenCanvas(picture.width, picture.height).getContext("2d")
  pen.drawImage(picture, 0, 0)
  return boxes.map(([left, top, right, bottom]) => {
    const bytes = pen.getImageData(left, top, right - left, bottom - top).data
    return btoa(Array.from(bytes, byte => String.fromCharCode(byte)).join(""))
  })
}

function setStyle(selector, name, value) {
  for (const element of document.querySelectorAll(selector)) element.style[name] = value
}
"""

# Nothing in the game has this color.
MARKER = (0, 255, 0)

Box = collections.namedtuple("Box", "left top right bottom")


class SiteHandler(http.server.SimpleHTTPRequestHandler):
    def __init__(self, *arguments):
        super().__init__(*arguments, directory=os.environ["SITE"])

    def log_message(self, *_):
        pass


def find_chromium():
    names = [os.environ.get("CHROME"), os.environ.get("CHROME_PATH"), "chromium", "google-chrome"]
    for name in filter(None, names):
        if shutil.which(name):
            return name
    raise SystemExit("This test needs Chromium, on PATH or at CHROME_PATH.")


class Tab:
    def __enter__(self):
        self.server = http.server.ThreadingHTTPServer(("127.0.0.1", 0), SiteHandler)
        threading.Thread(target=self.server.serve_forever, daemon=True).start()
        self.profile = tempfile.TemporaryDirectory(ignore_cleanup_errors=True)
        flags = ["--headless", "--remote-debugging-pipe", "--force-color-profile=srgb"]
        flags += ["--disable-background-networking", f"--user-data-dir={self.profile.name}"]
        if os.geteuid() == 0:
            flags.append("--no-sandbox")  # Chromium has none for root.

        # Chromium reads its commands from descriptor 3, and answers on 4.
        self.chromium = subprocess.Popen(
            ["sh", "-c", 'exec "$@" 3<&0 4>&1 >/dev/null 2>&1', "sh", find_chromium(), *flags],
            stdin=subprocess.PIPE,
            stdout=subprocess.PIPE,
        )
        self.unread, self.last_id, self.target = b"", 0, None
        self.start_afresh()
        return self

    def start_afresh(self):
        """Moves to a new tab, since a zoom outlasts a visit."""
        self.session = {}
        if self.target:
            self.send("Target.closeTarget", **self.target)
        self.target = self.send("Target.createTarget", url="about:blank")
        self.session = self.send("Target.attachToTarget", flatten=True, **self.target)
        self.send("Page.enable")
        self.send("Page.addScriptToEvaluateOnNewDocument", source=HELPERS)

    def __exit__(self, *_):
        self.chromium.terminate()
        self.chromium.wait()
        self.server.shutdown()
        self.profile.cleanup()

    def receive(self, is_wanted):
        while True:
            while b"\0" not in self.unread:
                more = self.chromium.stdout.read1()
                assert more, "Chromium has stopped"
                self.unread += more
            text, self.unread = self.unread.split(b"\0", 1)
            if is_wanted(message := json.loads(text)):
                return message

    def send(self, method, **params):
        self.last_id += 1
        command = {"id": self.last_id, "method": method, "params": params, **self.session}
        self.chromium.stdin.write(json.dumps(command).encode() + b"\0")
        self.chromium.stdin.flush()
        reply = self.receive(lambda message: message.get("id") == self.last_id)
        assert "error" not in reply, reply
        return reply["result"]

    def call(self, function, *arguments):
        expression = f"({function})(...{json.dumps(arguments)})"
        reply = self.send(
            "Runtime.evaluate", expression=expression, awaitPromise=True, returnByValue=True
        )
        assert "exceptionDetails" not in reply, reply
        return reply["result"].get("value")

    def resize(self, size, is_phone=False):
        screen = {"width": size[0], "height": size[1], "deviceScaleFactor": 1, "mobile": is_phone}
        self.send("Emulation.setDeviceMetricsOverride", **screen)

    def set_font_size(self, pixels):
        """This is the size in the browser's own settings, which starts at 16."""
        self.send("Page.setFontSizes", fontSizes={"standard": pixels})

    def visit(self, address="/", size=(1280, 800), is_motion_reduced=False, is_phone=False):
        """Opens the game with nothing saved."""
        self.resize(size, is_phone)
        self.send("Emulation.setTouchEmulationEnabled", enabled=is_phone, maxTouchPoints=5)
        motion = "reduce" if is_motion_reduced else "no-preference"
        features = [{"name": "prefers-reduced-motion", "value": motion}]
        self.send("Emulation.setEmulatedMedia", features=features)
        self.send("Page.navigate", url=f"http://127.0.0.1:{self.server.server_port}{address}")
        self.receive(lambda message: message.get("method") == "Page.loadEventFired")
        self.send("Animation.setPlaybackRate", playbackRate=0)
        self.call("""async () => {
          while (!document.querySelector(".lamp")) await new Promise(done => setTimeout(done, 10))
          for (const animation of document.getAnimations()) animation.currentTime = 0
        }""")

    def wait(self, seconds):
        self.call("wait", round(1000 * seconds))

    def run_timers(self, seconds):
        """Skips ahead on the page's timers, which `wait` leaves alone. They then stay stopped."""
        end = self.call("Date.now") + 1000 * seconds
        self.send("Emulation.setVirtualTimePolicy", policy="advance", budget=1000 * seconds + 1)
        while self.call("Date.now") < end:
            pass

    def click(self, selector):
        [box] = self.boxes(selector)
        middle = {"x": (box.left + box.right) / 2, "y": (box.top + box.bottom) / 2}
        for kind in ["mousePressed", "mouseReleased"]:
            self.send("Input.dispatchMouseEvent", type=kind, button="left", clickCount=1, **middle)

    def press(self, letter):
        for kind in ["keyDown", "keyUp"]:
            self.send("Input.dispatchKeyEvent", type=kind, key=letter, code=f"Key{letter.upper()}")

    def texts(self, selector):
        return self.call("texts", selector)

    def boxes(self, selector):
        return [Box(*box) for box in self.call("boxes", selector)]

    def lines(self, selector):
        """For each match, the box of each line of its words."""
        return [[Box(*line) for line in lines] for lines in self.call("lines", selector)]

    def type_sizes(self, selector):
        """The size of each match's type in pixels, after the picture has been scaled to fit."""
        return self.call("typeSizes", selector)

    def pixels(self, boxes):
        """What's on the screen in each box, as a list of (red, green, blue)."""
        png = self.send("Page.captureScreenshot", optimizeForSpeed=True)["data"]
        found = map(base64.b64decode, self.call("pixels", png, boxes))
        return [list(zip(rgba[0::4], rgba[1::4], rgba[2::4])) for rgba in found]

    def shares_seen(self, selector, contrast):
        """For each match, the share of its box that would be another color if it weren't there."""
        boxes = self.boxes(selector)
        shown = self.pixels(boxes)
        self.call("setStyle", selector, "visibility", "hidden")
        hidden = self.pixels(boxes)
        self.call("setStyle", selector, "visibility", "")
        return [
            sum(difference(*pair) >= contrast for pair in zip(one, other)) / len(one)
            for one, other in zip(shown, hidden)
        ]

    def shares_uncovered(self, selector, covers):
        """For each text that matches, the share of its ink that none of `covers` is drawn over."""
        boxes = self.boxes(selector)
        self.call("setStyle", selector, "fill", f"rgb{MARKER}")
        shown = self.pixels(boxes)
        self.call("setStyle", covers, "visibility", "hidden")
        self.call("setStyle", selector, "visibility", "visible")
        alone = self.pixels(boxes)
        self.call("setStyle", f"{covers}, {selector}", "visibility", "")
        self.call("setStyle", selector, "fill", "")

        # A pixel at a letter's edge takes a little of its color from what's behind.
        return [
            statistics.mean(
                difference(seen, ink) < 40
                for seen, ink in zip(one, other)
                if difference(ink, MARKER) < 60
            )
            for one, other in zip(shown, alone)
        ]


def difference(color, other):
    return max(abs(a - b) for a, b in zip(color, other))


def share(pixels, is_counted):
    return sum(map(is_counted, pixels)) / len(pixels)


def overlap(a, b):
    return a.left < b.right and b.left < a.right and a.top < b.bottom and b.top < a.bottom
