"""Drives the built site in Chromium, for what a page test can't see: paper and pixels."""

import base64
import fcntl
import functools
import http.server
import json
import os
import pathlib
import shutil
import subprocess
import tempfile
import threading
import time


class QuietHandler(http.server.SimpleHTTPRequestHandler):
    def log_message(self, *_):
        pass


def wait_for(what, find):
    deadline = time.monotonic() + 60
    while not (found := find()):
        assert time.monotonic() < deadline, f"gave up waiting for {what}"
        time.sleep(0.05)
    return found


class Chromium:
    """One tab. With `has_printer`, the page's own printing goes to a PDF, with no dialog."""

    def __init__(self, has_printer=False):
        self.folder = pathlib.Path(tempfile.mkdtemp())
        self.saved = self.folder / "saved"
        self.saved.mkdir()
        handler = functools.partial(QuietHandler, directory=os.environ["SITE"])
        self.server = http.server.ThreadingHTTPServer(("127.0.0.1", 0), handler)
        threading.Thread(target=self.server.serve_forever, daemon=True).start()
        self.site = f"http://127.0.0.1:{self.server.server_port}/"
        self._start(["--ozone-platform=headless", "--kiosk-printing"] if has_printer else ["--headless"])
        self.last_id, self.unread, self.session = 0, b"", {}
        target = self.send("Target.createTarget", url="about:blank")
        self.session = self.send("Target.attachToTarget", flatten=True, **target)
        self.send("Emulation.setDeviceMetricsOverride", width=1400, height=900, deviceScaleFactor=1, mobile=False)

    def _start(self, flags):
        pdf = {"id": "Save as PDF", "origin": "local", "account": ""}
        printer = {"version": 2, "recentDestinations": [pdf], "selectedDestinationId": pdf["id"]}
        (self.folder / "Default").mkdir()
        (self.folder / "Default" / "Preferences").write_text(json.dumps({
            "printing": {"print_preview_sticky_settings": {"appState": json.dumps(printer)}},
            "savefile": {"default_directory": str(self.saved)},
            "download": {"default_directory": str(self.saved)},
            "profile": {"default_content_setting_values": {"automatic_downloads": 1}},
        }))

        # Chromium reads commands from descriptor 3, and answers on 4.
        (commands, self.commands), (self.answers, answers) = os.pipe(), os.pipe()
        ends = [fcntl.fcntl(end, fcntl.F_DUPFD, 10) for end in (commands, answers)]
        program = os.environ.get("CHROME_PATH") or os.environ.get("CHROME") or "chromium"
        self.process = subprocess.Popen(
            ["bash", "-c", f'exec "$@" 3<&{ends[0]} 4>&{ends[1]}', "-", program, *flags]
            + ["--no-sandbox", "--no-first-run", "--remote-debugging-pipe", f"--user-data-dir={self.folder}"],
            pass_fds=ends,
            stderr=subprocess.DEVNULL,
        )
        for end in (commands, answers, *ends):
            os.close(end)

    def __enter__(self):
        return self

    def __exit__(self, *_):
        self.process.terminate()
        self.process.wait()
        self.server.shutdown()
        shutil.rmtree(self.folder, ignore_errors=True)

    def send(self, method, **params):
        self.last_id += 1
        command = {"id": self.last_id, "method": method, "params": params, **self.session}
        os.write(self.commands, json.dumps(command).encode() + b"\0")
        while True:
            while b"\0" not in self.unread:
                more = os.read(self.answers, 1 << 20)
                assert more, "Chromium has gone"
                self.unread += more
            line, self.unread = self.unread.split(b"\0", 1)
            answer = json.loads(line)
            if answer.get("id") == self.last_id:
                assert "error" not in answer, answer
                return answer["result"]

    def run(self, function, *arguments):
        """Calls a JavaScript function in the page."""
        call = f"({function})(...{json.dumps(arguments)})"
        answer = self.send("Runtime.evaluate", expression=call, returnByValue=True, awaitPromise=True)
        assert "exceptionDetails" not in answer, answer
        return answer["result"].get("value")

    def visit(self, address):
        self.send("Page.navigate", url=address)
        wait_for(address, lambda: self.run("to => location.href == to && document.readyState == 'complete'", address))

    def open(self, kitchen=None):
        """Opens the page on this kitchen, or else on the sample."""
        self.visit(self.site + "favicon.svg")
        self.run("() => localStorage.clear()")
        if kitchen:
            self.run("text => localStorage.setItem('kitchen', text)", json.dumps(kitchen))
        self.visit(self.site)

    def texts(self, selector):
        return self.run("css => [...document.querySelectorAll(css)].map(it => it.textContent.trim())", selector)

    def click(self, selector, text="", shift=False):
        """Clicks the first match that has this text in it."""
        x, y = wait_for(f"{selector} {text}", lambda: self.run("""(css, text) => {
            const found = [...document.querySelectorAll(css)].find(it => it.textContent.includes(text))
            const box = found?.getBoundingClientRect()
            return box && [box.x + box.width / 2, box.y + box.height / 2]
        }""", selector, text))
        for kind in ("mousePressed", "mouseReleased"):
            self.send("Input.dispatchMouseEvent", type=kind, x=x, y=y, button="left", clickCount=1, modifiers=8 * shift)

    def take_file(self, ending):
        """Waits for a download or a printout, and takes it out of its folder."""
        def finished():
            for path in self.saved.glob("*" + ending):
                body = path.read_bytes()
                if body and (ending != ".pdf" or body.rstrip().endswith(b"%%EOF")):
                    path.unlink()
                    return body

        return wait_for(f"a {ending} file", finished)

    def print_html(self, html, paper):
        path = self.folder / f"{self.last_id}.html"
        path.write_text(html)
        self.visit(path.as_uri())
        return self.print(paper)

    def print(self, paper):
        """The browser's own Print command, with its defaults."""
        width, height = {"Letter": (8.5, 11), "A4": (8.27, 11.69)}[paper]
        return base64.b64decode(self.send("Page.printToPDF", paperWidth=width, paperHeight=height)["data"])
