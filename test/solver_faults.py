#!/usr/bin/env python3
# Opens the built site in Chromium, and makes its solver really fail. A page test can't, since it
# has no limit on memory, and any panic fails it.
import http.server
import os
import queue
import shutil
import signal
import subprocess
import sys
import tempfile
import threading

APOLOGY = "The price book couldn’t be loaded. Reload the page to try again."

# Frames the page, and posts the first thing that it says about its book.
WATCHER = b"""<iframe src="/"></iframe><script>
const timer = setInterval(() => {
  const notes = [...frames[0].document.querySelectorAll(".worth, [role=alert]")]
  const words = notes.map(note => note.textContent).join("")
  if (words) { clearInterval(timer); fetch("/", { method: "POST", body: words }) }
}, 200)
</script>"""

names = [os.environ.get("CHROME_PATH", ""), "chromium", "chrome-headless-shell", "google-chrome"]
chromium = next(filter(shutil.which, names), None) or sys.exit("Set CHROME_PATH to Chromium.")


# `broken` is part of a file's name. That file is served as a web page, with the given status.
def first_words(flags=(), broken=None, status=404):
    reports = queue.Queue()

    class Site(http.server.SimpleHTTPRequestHandler):
        def __init__(self, *args):
            super().__init__(*args, directory=os.environ["SITE"])

        def do_GET(self):
            if self.path == "/watcher":
                self.send_page(200, WATCHER)
            elif broken and broken in self.path:
                self.send_page(status, b"<p>Not here</p>")
            else:
                super().do_GET()

        def send_page(self, code, body):
            self.send_response(code)
            self.send_header("Content-Type", "text/html")
            self.end_headers()
            self.wfile.write(body)

        def do_POST(self):
            reports.put(self.rfile.read(int(self.headers["Content-Length"])).decode())

        def log_message(self, *args):
            pass

    server = http.server.ThreadingHTTPServer(("127.0.0.1", 0), Site)
    threading.Thread(target=server.serve_forever, daemon=True).start()
    with tempfile.TemporaryDirectory(ignore_cleanup_errors=True) as profile:
        browser = subprocess.Popen(
            [chromium, "--headless", "--no-sandbox", "--disable-background-networking",
             "--remote-debugging-port=0", f"--user-data-dir={profile}", *flags,
             f"http://127.0.0.1:{server.server_port}/watcher"],
            stdout=subprocess.DEVNULL, stderr=subprocess.DEVNULL, start_new_session=True,
        )
        try:
            return reports.get(timeout=120)
        finally:
            os.killpg(browser.pid, signal.SIGKILL)
            browser.wait()
            server.shutdown()


def expect(case, words, wanted):
    if words != wanted:
        sys.exit(f"With {case}, the page says {words!r}, and not {wanted!r}.")


expect("no fault", first_words(), "This lot is worth about 2 coins.")

for name in [".wasm", "worker"]:
    for status in [404, 200]:
        expect(f"a {status} page for {name}", first_words(broken=name, status=status), APOLOGY)

# That's 26 MB, and the book takes 43.
expect("too little memory", first_words(flags=["--js-flags=--wasm-max-mem-pages=400"]), APOLOGY)
