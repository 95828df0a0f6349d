"""Opens the built site in Chromium, and drives it through the DevTools pipe."""
import contextlib
import fcntl
import functools
import http.server
import json
import os
import shutil
import subprocess
import tempfile
import threading


class Tab:
    def __init__(self, commands, replies):
        self.commands, self.replies = commands, replies
        self.last_id, self.session = 0, {}
        target = self.send("Target.createTarget", url="about:blank")
        self.session = self.send("Target.attachToTarget", flatten=True, **target)

    def start(self, method, **params):
        """Sends a command, and doesn't wait for its reply."""
        self.last_id += 1
        command = {"id": self.last_id, "method": method, "params": params, **self.session}
        self.commands.write(json.dumps(command).encode() + b"\0")
        self.commands.flush()

    def send(self, method, **params):
        self.start(method, **params)
        reply = self.wait_for(lambda message: message.get("id") == self.last_id)
        assert "error" not in reply, reply
        return reply["result"]

    def wait_for(self, is_wanted):
        while True:
            text = bytearray()
            while (byte := self.replies.read(1)) != b"\0":
                assert byte, "Chromium has quit"
                text += byte
            if is_wanted(message := json.loads(text)):
                return message

    def run(self, javascript):
        reply = self.send(
            "Runtime.evaluate", expression=javascript, awaitPromise=True, returnByValue=True
        )
        assert "exceptionDetails" not in reply, reply["result"]
        return reply["result"].get("value")

    def press(self, key, code=""):
        for kind in ["keyDown", "keyUp"]:
            self.send("Input.dispatchKeyEvent", type=kind, key=key, code=code)

    def reload_once_saved(self):
        # The page holds up a reload for as long as it has something left to save.
        while not self.run("dispatchEvent(new Event('beforeunload', { cancelable: true }))"):
            self.run("new Promise(resolve => setTimeout(resolve))")
        self.send("Page.reload")
        self.wait_for(lambda message: message.get("method") == "Page.loadEventFired")


class QuietHandler(http.server.SimpleHTTPRequestHandler):
    def log_message(self, *_):
        pass


@functools.cache
def site_address():
    """Serves SITE, which `stet test --scripts` builds, on the loopback until this script ends."""
    handler = functools.partial(QuietHandler, directory=os.environ["SITE"])
    server = http.server.ThreadingHTTPServer(("127.0.0.1", 0), handler)
    threading.Thread(target=server.serve_forever, daemon=True).start()
    return "http://%s:%d/" % server.server_address


def start_chromium(profile, commands, replies):
    names = [os.environ.get("CHROME_PATH", "chromium"), "chromium-browser", "google-chrome"]
    program = next(filter(None, map(shutil.which, names)), None)
    assert program, "Chromium isn't on the PATH"
    flags = [
        "--headless",
        "--remote-debugging-pipe",
        "--disable-background-networking",
        "--mute-audio",
        "--autoplay-policy=document-user-activation-required",
        f"--user-data-dir={profile}",
    ]
    if os.getuid() == 0:
        flags.append("--no-sandbox")  # As in Stet's own page tests, since root can't have one.

    def connect_pipes():
        # Chromium reads from 3 and writes to 4. Either end may have one of those numbers already.
        ends = [fcntl.fcntl(end, fcntl.F_DUPFD_CLOEXEC, 5) for end in [commands, replies]]
        os.dup2(ends[0], 3)
        os.dup2(ends[1], 4)

    return subprocess.Popen(
        [program, *flags], preexec_fn=connect_pipes, close_fds=False, stderr=subprocess.DEVNULL
    )


@contextlib.contextmanager
def open_page(*scripts):
    """Opens the page in a new browser. The scripts, from this folder, run before the page's own."""
    (their_commands, commands), (replies, their_replies) = os.pipe(), os.pipe()
    with tempfile.TemporaryDirectory(ignore_cleanup_errors=True) as profile:
        browser = start_chromium(profile, their_commands, their_replies)
        os.close(their_commands)
        os.close(their_replies)

        # Chromium quits when its pipe closes.
        with browser, open(commands, "wb") as writer, open(replies, "rb") as reader:
            tab = Tab(writer, reader)
            tab.send("Page.enable")
            for name in scripts:
                with open(os.path.join(os.path.dirname(__file__), name)) as file:
                    tab.send("Page.addScriptToEvaluateOnNewDocument", source=file.read())
            tab.send("Page.navigate", url=site_address())
            tab.wait_for(lambda message: message.get("method") == "Page.loadEventFired")
            yield tab
