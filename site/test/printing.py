#!/usr/bin/env python3
"""Printouts are dark on white, even on a device that's in dark mode.

A page test can't read colors, so this asks Chromium for them.
"""
import functools, http.server, json, os, shutil, subprocess, sys, tempfile, threading, time

SCREENS = ["round", "runs", "pipework", "record"]

# Gives the page's background, and each text but a filled button's, with its color and what's behind
# it. A color is how light it is, from 0 to 255, and a canvas reads it whichever way it's written.
READ_COLORS = """(() => {
  const pen = document.createElement("canvas").getContext("2d", { willReadFrequently: true });
  const lightness = layers => {
    for (const color of ["white", ...layers]) { pen.fillStyle = color; pen.fillRect(0, 0, 1, 1); }
    const [red, green, blue] = pen.getImageData(0, 0, 1, 1).data;
    return Math.round(0.2126 * red + 0.7152 * green + 0.0722 * blue);
  };
  const behind = it => it ? [...behind(it.parentElement), getComputedStyle(it).backgroundColor] : [];
  const own_text = it => [...it.childNodes].filter(node => node.nodeType == 3).map(node => node.data).join("").trim();
  const heading = document.querySelector("h1");
  return heading && {
    paper: lightness(behind(heading)),
    texts: [...document.querySelectorAll("main *:not(button.primary)")]
      .filter(it => own_text(it) && it.checkVisibility())
      .map(it => [own_text(it), lightness([getComputedStyle(it).color]), lightness(behind(it))]),
  };
})()"""


class QuietHandler(http.server.SimpleHTTPRequestHandler):
    def log_message(self, *_):
        pass


class Tab:
    """Chromium's DevTools protocol, which it reads from descriptor 3 and answers on 4."""

    def __init__(self, profile):
        program = os.environ.get("CHROME_PATH") or os.environ.get("CHROME") or shutil.which("chromium")
        flags = ["--headless", "--no-sandbox", "--disable-background-networking", "--remote-debugging-pipe"]
        self.process = subprocess.Popen(
            ["sh", "-c", 'exec "$@" 3<&0 4>&1 >/dev/null 2>&1', "sh", program, *flags, f"--user-data-dir={profile}"],
            stdin=subprocess.PIPE, stdout=subprocess.PIPE)
        self.session, self.sent, self.unread = {}, 0, b""
        target = self.call("Target.createTarget", url="about:blank")
        self.session = self.call("Target.attachToTarget", flatten=True, **target)

    def call(self, method, **params):
        self.sent += 1
        self.process.stdin.write(json.dumps({"id": self.sent, "method": method, "params": params, **self.session}).encode() + b"\0")
        self.process.stdin.flush()
        while True:
            while b"\0" not in self.unread:
                self.unread += self.process.stdout.read1() or sys.exit("Chromium has stopped")
            text, self.unread = self.unread.split(b"\0", 1)
            message = json.loads(text)
            if message.get("id") == self.sent:
                return message["result"]

    def colors(self, address, media):
        self.call("Emulation.setEmulatedMedia", media=media, features=[{"name": "prefers-color-scheme", "value": "dark"}])
        self.call("Page.navigate", url=address)
        for _ in range(600):
            if found := self.call("Runtime.evaluate", expression=READ_COLORS, returnByValue=True)["result"].get("value"):
                return found
            time.sleep(0.1)
        sys.exit(f"{address} drew nothing")

    def close(self):
        self.process.stdin.close()
        self.process.wait(timeout=60)


handler = functools.partial(QuietHandler, directory=os.environ["SITE"])
server = http.server.ThreadingHTTPServer(("127.0.0.1", 0), handler)
threading.Thread(target=server.serve_forever, daemon=True).start()

problems = []
with tempfile.TemporaryDirectory(ignore_cleanup_errors=True) as profile:
    tab = Tab(profile)
    try:
        for screen in SCREENS:
            address = f"http://127.0.0.1:{server.server_port}/?screen={screen}"
            if tab.colors(address, "screen")["paper"] > 60:
                problems.append(f"{screen}: the screen isn't dark")
            printed = tab.colors(address, "print")
            pale = [text for text, ink, paper in printed["texts"] if ink > 128 or paper < 200]
            if printed["paper"] < 245 or pale or len(printed["texts"]) < 10:
                problems.append(f"{screen}: the paper is {printed['paper']}, and {len(pale)} of {len(printed['texts'])} texts aren't dark on light: {pale[:3]}")
    finally:
        tab.close()

sys.exit("\n".join(problems) or None)
