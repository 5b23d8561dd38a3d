"""Drives Chromium over its debugging pipe, for what test_tabs can't do, such as forced colors."""
import contextlib
import functools
import http.server
import json
import os
import shutil
import subprocess
import tempfile
import threading
import time


class QuietHandler(http.server.SimpleHTTPRequestHandler):
    def log_message(self, *_):
        pass


class Page:
    def __init__(self, browser, origin):
        self.browser, self.origin, self.session, self.calls = browser, origin, None, 0
        target = self.call("Target.createTarget", url="about:blank")["targetId"]
        self.session = self.call("Target.attachToTarget", targetId=target, flatten=True)["sessionId"]
        self.call("Emulation.setDeviceMetricsOverride",
                  width=1366, height=768, deviceScaleFactor=1, mobile=False)

    def call(self, method, **params):
        self.calls += 1
        request = {"id": self.calls, "method": method, "params": params}
        if self.session:
            request["sessionId"] = self.session
        self.browser.stdin.write(json.dumps(request).encode() + b"\0")
        self.browser.stdin.flush()
        while True:
            text = bytearray()
            while (byte := self.browser.stdout.read(1)) != b"\0":
                assert byte, "Chromium has quit"
                text += byte
            reply = json.loads(text)
            if reply.get("id") == self.calls:
                assert "error" not in reply, reply
                return reply["result"]

    def run(self, function, *arguments):
        """Calls a JavaScript function in the page, and gives its result."""
        reply = self.call("Runtime.evaluate", returnByValue=True, awaitPromise=True,
                          expression=f"({function})(...{json.dumps(arguments)})")
        assert "exceptionDetails" not in reply, reply
        return reply["result"].get("value")

    def wait_for(self, selector):
        deadline = time.monotonic() + 60
        while not self.run("selector => !!document.querySelector(selector)", selector):
            assert time.monotonic() < deadline, f"nothing matches {selector}"
            time.sleep(0.05)

    def open(self, query, scheme):
        """Opens the page with nothing saved, in forced colors and with no animation."""
        self.call("Page.navigate", url="about:blank")
        self.wait_for("body:empty")
        self.call("Storage.clearDataForOrigin", origin=self.origin, storageTypes="all")
        media = {"forced-colors": "active", "prefers-color-scheme": scheme,
                 "prefers-reduced-motion": "reduce"}
        self.call("Emulation.setEmulatedMedia",
                  features=[{"name": name, "value": value} for name, value in media.items()])
        self.call("Page.navigate", url=f"{self.origin}/{query}")
        self.wait_for("main")

    def click(self, selector):
        self.wait_for(selector)
        self.run("""async selector => {
            document.querySelector(selector).click()
            for (const _ of [1, 2]) await new Promise(requestAnimationFrame)
        }""", selector)

    def picture(self, selector, inset=0):
        """An element less a border of `inset` pixels, with each pixel as dark (#) or light (.)."""
        x, y, width, height = self.run("""selector => {
            document.getAnimations().forEach(animation => animation.finish())
            const box = document.querySelector(selector).getBoundingClientRect()
            return [box.x, box.y, box.width, box.height].map(Math.round)
        }""", selector)
        clip = {"x": x + inset, "y": y + inset,
                "width": width - 2 * inset, "height": height - 2 * inset, "scale": 1}
        return self.run("""async png => {
            const bytes = Uint8Array.from(atob(png), letter => letter.charCodeAt(0))
            const image = await createImageBitmap(new Blob([bytes]))
            const paint = new OffscreenCanvas(image.width, image.height).getContext("2d")
            paint.filter = "grayscale(1)"
            paint.drawImage(image, 0, 0)
            const reds = paint.getImageData(0, 0, image.width, image.height).data
                .filter((_, at) => at % 4 == 0)
            return Array.from(reds, red => red < 128 ? "#" : ".").join("")
        }""", self.call("Page.captureScreenshot", clip=clip)["data"])


@contextlib.contextmanager
def page_of(site):
    """Serves the built site on the loopback address, and gives a browser's page."""
    program = (os.environ.get("CHROME_PATH") or os.environ.get("CHROME")
               or shutil.which("chromium") or shutil.which("google-chrome"))
    assert program, "this needs Chromium, on PATH or in CHROME_PATH"
    handler = functools.partial(QuietHandler, directory=site)
    with http.server.ThreadingHTTPServer(("127.0.0.1", 0), handler) as server, \
            tempfile.TemporaryDirectory(ignore_cleanup_errors=True) as profile:
        threading.Thread(target=server.serve_forever, daemon=True).start()

        # Chromium reads its commands from descriptor 3, and answers on 4.
        command = ["sh", "-c", 'exec "$@" 3<&0 4>&1 </dev/null >/dev/null 2>&1', "sh", program,
                   "--headless", "--no-sandbox", "--disable-background-networking",
                   "--remote-debugging-pipe", f"--user-data-dir={profile}"]
        with subprocess.Popen(command, stdin=subprocess.PIPE, stdout=subprocess.PIPE) as browser:
            try:
                yield Page(browser, f"http://127.0.0.1:{server.server_port}")
            finally:
                browser.terminate()
