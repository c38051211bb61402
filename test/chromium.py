"""Drives the built site in Chromium, for the scripts beside this file."""
import contextlib, functools, http.server, json, os, shutil, signal, subprocess, tempfile
import threading, time

KEYS = {"<": "ArrowLeft", ">": "ArrowRight", "^": "ArrowUp", "v": "ArrowDown"}
EMULATED_GPU = ["--enable-gpu", "--use-angle=swiftshader", "--enable-unsafe-swiftshader",
                "--ignore-gpu-blocklist", "--enable-gpu-rasterization"]
ALBUM_BUTTON = ".leaves button:last-child"


class Quiet(http.server.SimpleHTTPRequestHandler):
    def log_message(self, *_):
        pass


@contextlib.contextmanager
def served_site():
    """Gives the site's address, and a folder for a browser to keep its data in."""
    handler = functools.partial(Quiet, directory=os.environ["SITE"])
    server = http.server.ThreadingHTTPServer(("127.0.0.1", 0), handler)
    threading.Thread(target=server.serve_forever, daemon=True).start()
    with tempfile.TemporaryDirectory(ignore_cleanup_errors=True) as profile:
        yield f"http://127.0.0.1:{server.server_port}/", profile
    server.shutdown()


def unlike(look, other):
    """The share of their bytes in which two looks plainly differ."""
    return sum(abs(a - b) > 16 for a, b in zip(look, other)) / len(look)


class Browser:
    """A browser with the game open in it. At the end of its `with` it's killed, as by a crash."""

    stubs, frames_a_second = "", 60

    def __init__(self, site, before_page="", has_gpu=False):
        (self.address, profile), self.before_page = site, before_page
        program = shutil.which("chromium") or "google-chrome"
        flags = ["--no-sandbox"] if os.environ.get("STET_NO_BROWSER_SANDBOX") == "1" else []
        flags += EMULATED_GPU if has_gpu else ["--disable-gpu"]
        flags += ["--headless", "--disable-background-networking",
                  "--window-size=480,640", "--remote-debugging-pipe", f"--user-data-dir={profile}"]
        self.process = subprocess.Popen(
            ["sh", "-c", 'exec "$@" 3<&0 4>&1 >/dev/null 2>&1', "sh", program, *flags],
            stdin=subprocess.PIPE, stdout=subprocess.PIPE, start_new_session=True)
        self.calls, self.unread, self.tab = 0, b"", {}

    def __enter__(self):
        try:
            return self.open_game()
        except BaseException:
            self.__exit__()
            raise

    def open_game(self, touch_screen=None):
        self.target = self.call("Target.createTarget", url="about:blank")
        self.tab = self.call("Target.attachToTarget", **self.target, flatten=True)
        self.call("Page.enable")
        if touch_screen:
            self.call("Emulation.setTouchEmulationEnabled", enabled=True)
            self.resize(*touch_screen)
        self.call("Page.addScriptToEvaluateOnNewDocument", source=self.stubs + self.before_page)
        self.call("Page.navigate", url=self.address)
        self.expect(".tally", lambda text: "skid" in text)
        self.pass_frames(self.frames_a_second // 2)
        return self

    def reopen(self, before_page="", touch_screen=None):
        """Closes the tab without being asked anything, and opens the game in another."""
        self.tab, self.before_page = {}, before_page
        self.call("Target.closeTarget", **self.target)
        self.open_game(touch_screen)

    def __exit__(self, *_):
        os.killpg(self.process.pid, signal.SIGKILL)
        self.process.wait()

    def call(self, method, **params):
        self.calls += 1
        request = {"id": self.calls, "method": method, "params": params, **self.tab}
        self.process.stdin.write(json.dumps(request).encode() + b"\0")
        self.process.stdin.flush()
        while True:
            while b"\0" not in self.unread:
                more = self.process.stdout.read1()
                assert more, "Chromium has gone"
                self.unread += more
            message, self.unread = self.unread.split(b"\0", 1)
            reply = json.loads(message)
            if reply.get("id") == self.calls:
                assert "error" not in reply, reply
                return reply["result"]

    def evaluate(self, code):
        reply = self.call("Runtime.evaluate", expression=code, awaitPromise=True, returnByValue=True)
        assert "exceptionDetails" not in reply, reply
        return reply["result"].get("value")

    def pass_frames(self, count):
        """A frame is at least a tick of the game, however busy the machine is."""
        self.evaluate(f"""(async () => {{
            for (let i = 0; i < {count}; i++) await new Promise(requestAnimationFrame) }})()""")

    def resize(self, width, height):
        self.call("Emulation.setDeviceMetricsOverride", width=width, height=height,
                  deviceScaleFactor=1, mobile=False)

    def key(self, kind, key, code, shift=False):
        self.call("Input.dispatchKeyEvent", type=kind, key=key, code=code, modifiers=8 * shift)

    def press(self, key, code, shift=False):
        self.key("keyDown", key, code, shift)
        self.key("keyUp", key, code, shift)

    def skid(self):
        """Skids in a leap, and lets the hare come to rest."""
        self.press("ArrowUp", "ArrowUp")
        self.press("ArrowDown", "ArrowDown")
        self.pass_frames(self.frames_a_second * 3 // 2)

    def click(self, selector):
        self.evaluate(f"document.querySelector({json.dumps(selector)}).click()")

    def open_contents(self):
        self.click("[aria-label=Contents]")
        self.expect(".contents h2", "Contents")

    def turn_to(self, leaf):
        self.open_contents()
        self.click(f"#leaf-{leaf.name}")
        self.expect("#leaf-title", leaf.title)
        self.pass_frames(self.frames_a_second // 2)

    def open_album(self):
        self.click(ALBUM_BUTTON)
        self.expect(".gallery h2", "Your album")

    def close_picture(self):
        self.click(".framed footer :nth-child(2)")
        self.expect(".framed", "")

    def reset_graphics(self):
        """Does what a driver's reset would, and waits until the browser has restored the canvas."""
        self.evaluate("""void (window.restored = new Promise(resolve => document
            .querySelector("#stage").addEventListener("contextrestored", () => resolve())))""")
        tab, self.tab = self.tab, {}
        self.call("Browser.crashGpuProcess")
        self.tab = tab
        self.evaluate("restored")

    def asks_before_leaving(self):
        return not self.evaluate("dispatchEvent(new Event('beforeunload', { cancelable: true }))")

    def look(self, selector="#stage"):
        """The bytes of a canvas or a picture, shrunk to 270 by 180 pixels."""
        return self.evaluate(f"""(async () => {{
            const source = document.querySelector({json.dumps(selector)});
            while (source.naturalWidth === 0) await new Promise(setTimeout);
            const brush = new OffscreenCanvas(270, 180).getContext("2d", {{ willReadFrequently: true }});
            brush.imageSmoothingQuality = "high";
            brush.drawImage(source, 0, 0, 270, 180);
            return [...brush.getImageData(0, 0, 270, 180).data] }})()""")

    def text(self, selector):
        return self.evaluate(f"document.querySelector({json.dumps(selector)})?.textContent ?? ''")

    def is_enabled(self, button):
        return bool(self.text(f"[aria-label='{button}']:enabled"))

    def expect(self, selector, wanted):
        """Waits for an element's text to be `wanted`, or to pass it if that's a function."""
        is_wanted = wanted if callable(wanted) else lambda text: text == wanted
        deadline = time.monotonic() + 30
        while not is_wanted(text := self.text(selector)):
            assert time.monotonic() < deadline, f"{selector} shows {text!r}, and not {wanted!r}"
            time.sleep(0.05)

    def expect_shown(self, leaf, tally):
        """This doesn't wait, so the run has to be there by now."""
        shown = self.text("#leaf-title"), self.text(".tally")
        assert shown == (leaf.title, tally), f"it shows {shown}, and not {leaf.title}, {tally}"

    def expect_album(self, pictures):
        self.expect(ALBUM_BUTTON, f"Album ({pictures})")

    def expect_won(self):
        self.expect(".advice", "The initial is painted. Look at the blue diagrams to see what lay beneath.")

    def expect_picture(self, is_kept=True):
        """Waits for a win's dialog."""
        fate = ("The page is kept in your album." if is_kept
                else "This browser couldn't keep the page, so download it now.")
        self.expect(".framed p", lambda text: text.endswith(fate))


class SteppedBrowser(Browser):
    """Here a frame is a tenth of a second, and comes only when it's asked for."""

    frames_a_second = 10
    stubs = """
        let waiting = [], now = 0;
        window.realFrame = requestAnimationFrame.bind(window);
        window.requestAnimationFrame = call => waiting.push(call);
        window.frame = async (pause = () => new Promise(setTimeout)) => {
            now += 100;
            for (const call of waiting.splice(0)) call(now);
            await pause();
        };
    """

    def pass_frames(self, count):
        self.evaluate(f"(async () => {{ for (let i = 0; i < {count}; i++) await frame() }})()")

    def play(self, words):
        """Presses the keys that these words of a solution stand for, and then lets them go."""
        down = set()
        for word in words + [".0"]:
            for symbol, key in KEYS.items():
                if symbol in down and (symbol == "v" or symbol not in word):
                    self.key("keyUp", key, key)
                if symbol in word:
                    self.key("keyDown", key, key)
            down = set(word)
            self.pass_frames(int(word.lstrip("<>^v.") or 1))

    def win(self, leaf):
        """Plays the open leaf by the guide's keys."""
        self.play(leaf.solution())
        self.expect_won()
