"""Opens the built site in Chromium, for the scripts that look at what a page test can't see."""
import base64
import contextlib
import functools
import http.server
import json
import os
import shutil
import subprocess
import tempfile
import threading
import time

# Where the page keeps its setup. The key is `storage_key` in state.stet.
SAVED = "localStorage['dinghy-course']"


class Page:
    """A tab, driven through Chromium's DevTools protocol."""

    def __init__(self, commands, replies, address):
        self.commands, self.replies, self.address = commands, replies, address
        self.session, self.unread, self.last_id = {}, b"", 0
        target = self.send("Target.createTarget", url="about:blank")
        self.session = self.send("Target.attachToTarget", flatten=True, **target)
        self.open()

    def send(self, method, **params):
        self.last_id += 1
        command = {"id": self.last_id, "method": method, "params": params, **self.session}
        self.commands.write(json.dumps(command).encode() + b"\0")
        self.commands.flush()
        while True:
            while b"\0" not in self.unread:
                more = self.replies.read1(1 << 20)
                assert more, "Chromium has gone"
                self.unread += more
            text, self.unread = self.unread.split(b"\0", 1)
            reply = json.loads(text)
            if reply.get("id") == self.last_id:
                assert "result" in reply, reply
                return reply["result"]

    def run(self, script):
        reply = self.send("Runtime.evaluate", expression=script, awaitPromise=True, returnByValue=True)
        assert "exceptionDetails" not in reply, reply
        return reply["result"].get("value")

    def wait_for(self, condition):
        deadline = time.monotonic() + 60
        while not self.run(f"Boolean({condition})"):
            assert time.monotonic() < deadline, f"{condition} never came true"
            time.sleep(0.02)

    def open(self):
        self.run("document.body?.replaceChildren()")
        self.send("Page.navigate", url=self.address)
        self.wait_for("document.querySelector('.chart')")

    def open_saved(self, text):
        """Opens the page as if an earlier visit had saved this text."""
        self.run(f"{SAVED} = {json.dumps(text)}")
        self.open()

    def example_setup(self):
        """The setup of a first visit, for a script to change and then pass to `open_saved` as JSON.

        The page saves nothing until something changes, so this enters a wind and undoes that.
        """
        self.type("document.querySelector('.panel input')", "0")
        self.wait_for(SAVED)
        changed = self.run(SAVED)
        self.wait_for("document.querySelector('[aria-label=Undo]:enabled')")
        self.run("document.querySelector('[aria-label=Undo]').click()")
        self.wait_for(f"{SAVED} != {json.dumps(changed)}")
        return json.loads(self.run(SAVED))

    def texts(self, selector):
        return self.run(f"[...document.querySelectorAll({selector!r})].map(it => it.textContent)")

    def type(self, field, text):
        """Replaces what's in the field that the script `field` gives, and presses Enter."""
        self.run(f"{field}.focus(); {field}.select()")
        self.send("Input.insertText", text=text)
        self.send("Input.dispatchKeyEvent", type="keyDown", key="Enter", text="\r", windowsVirtualKeyCode=13)

    def picture(self, selector, width):
        """An element's pixels as (red, green, blue), row by row, scaled to about `width` across."""
        self.wait_for("document.getAnimations().every(it => it.playState != 'running')")
        box = self.run(f"document.querySelector({selector!r}).getBoundingClientRect().toJSON()")
        clip = {key: box[key] for key in ["x", "y", "width", "height"]}
        png = self.send("Page.captureScreenshot", clip={**clip, "scale": width / box["width"]})["data"]
        columns, encoded = self.run(f"""(async () => {{
            const bytes = Uint8Array.from(atob("{png}"), it => it.charCodeAt(0))
            const image = await createImageBitmap(new Blob([bytes]))
            const pen = new OffscreenCanvas(image.width, image.height).getContext("2d")
            pen.drawImage(image, 0, 0)
            const pixels = pen.getImageData(0, 0, image.width, image.height).data
            return [image.width, btoa(Array.from(pixels, it => String.fromCharCode(it)).join(""))]
        }})()""")
        rgba = base64.b64decode(encoded)
        pixels = list(zip(rgba[0::4], rgba[1::4], rgba[2::4]))
        return [pixels[start:start + columns] for start in range(0, len(pixels), columns)]


class QuietFiles(http.server.SimpleHTTPRequestHandler):
    def log_message(self, *_):
        pass


def find_chromium():
    names = [os.environ.get("CHROME_PATH"), os.environ.get("CHROME")]
    names += ["chrome-headless-shell", "chromium", "chromium-browser", "google-chrome"]
    found = [shutil.which(name) for name in names if name and shutil.which(name)]
    assert found, "Chromium isn't on PATH, and CHROME_PATH doesn't name it"
    return found[0]


@contextlib.contextmanager
def open_site():
    files = functools.partial(QuietFiles, directory=os.environ["SITE"])
    server = http.server.ThreadingHTTPServer(("127.0.0.1", 0), files)
    threading.Thread(target=server.serve_forever, daemon=True).start()
    with tempfile.TemporaryDirectory(ignore_cleanup_errors=True) as profile:
        # Chromium takes commands on descriptor 3 and replies on 4. Its sandbox won't start as root.
        command = ["sh", "-c", 'exec "$@" 3<&0 4>&1 </dev/null >/dev/null 2>&1', "sh", find_chromium()]
        command += ["--headless", "--remote-debugging-pipe", f"--user-data-dir={profile}"]
        command += ["--window-size=1280,1200"] + ["--no-sandbox"] * (os.geteuid() == 0)
        with subprocess.Popen(command, stdin=subprocess.PIPE, stdout=subprocess.PIPE) as browser:
            # It quits when its commands end.
            yield Page(browser.stdin, browser.stdout, f"http://127.0.0.1:{server.server_port}/")
