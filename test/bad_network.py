#!/usr/bin/env python3
# A page test has no real workers, so this serves the built site to Chromium with nothing cached,
# lets the page open, and then mistreats every request that it makes.
import fcntl, http.server, json, multiprocessing, os, subprocess, tempfile, threading, time


class Network(http.server.SimpleHTTPRequestHandler):
    fault = None
    requests = 0
    mended = threading.Event()

    def __init__(self, *arguments):
        super().__init__(*arguments, directory=os.environ["SITE"])

    def log_message(self, *_):
        pass

    def end_headers(self):
        self.send_header("Cache-Control", "no-store")
        super().end_headers()

    def do_GET(self):
        Network.requests += 1
        try:
            (Network.fault or answer)(self)
        except ConnectionError:
            pass  # The page has given up on this request.


def answer(request):
    http.server.SimpleHTTPRequestHandler.do_GET(request)


def leave_unanswered(request):
    Network.mended.wait(200)
    answer(request)


def send(request, status, kind, body, length=None):
    request.send_response(status)
    request.send_header("Content-Type", kind)
    request.send_header("Content-Length", length or len(body))
    request.end_headers()
    request.wfile.write(body)


def stall_halfway(request):
    send(request, 200, "text/javascript", b"// The rest", length=9999)
    time.sleep(200)


def answer_after(seconds):
    return lambda request: (time.sleep(seconds), answer(request))


FAULTS = {
    "a dropped connection": lambda request: None,
    "a server's error": lambda request: send(request, 503, "text/plain", b"Try later"),
    "a sign-in page": lambda request: send(request, 200, "text/html", b"<h1>Sign in</h1>"),
    "an empty script": lambda request: send(request, 200, "text/javascript", b""),
    "a broken script": lambda request: send(request, 200, "text/javascript", b"function ("),
    "a reply that's cut off": lambda request: send(request, 200, "text/javascript", b"//", 9999),
    "a reply that stalls halfway": stall_halfway,
    "a reply that's just in time": answer_after(4.8),
    "a reply that's just too late": answer_after(5.1),
    "no fault any more": None,
}

# The answers for 50 and 100 requests an hour, on a sound network.
QUIET_ANSWERS = ["10 at 7.7, 7 at 9.5, 6 at 11.4", "15 at 7.8, 11 at 9.8, 10 at 11.6"]


class Chromium:
    """Speaks the DevTools protocol, which Chromium reads from file 3 and writes to file 4."""

    def __init__(self, profile):
        (its_input, self.commands), (self.replies, its_output) = os.pipe(), os.pipe()
        ends = [fcntl.fcntl(end, fcntl.F_DUPFD, 10) for end in (its_input, its_output)]
        self.process = subprocess.Popen(
            ["timeout", "500", os.environ.get("CHROME_PATH", "chromium"), "--headless",
             "--no-sandbox", "--disable-gpu", "--remote-debugging-pipe",
             f"--user-data-dir={profile}"],
            preexec_fn=lambda: (os.dup2(ends[0], 3), os.dup2(ends[1], 4)),
            close_fds=False, stderr=subprocess.DEVNULL)
        for end in ends + [its_input, its_output]:
            os.close(end)
        self.unread, self.session = b"", {}
        tab = self.call("Target.createTarget", url="about:blank")
        self.session = self.call("Target.attachToTarget", flatten=True, **tab)

    def call(self, method, **params):
        command = {"id": 1, "method": method, "params": params, **self.session}
        os.write(self.commands, json.dumps(command).encode() + b"\0")
        while True:
            while b"\0" not in self.unread:
                more = os.read(self.replies, 65536)
                assert more, "Chromium has gone"
                self.unread += more
            message, self.unread = self.unread.split(b"\0", 1)
            if "id" in (reply := json.loads(message)):
                return reply["result"]

    def run(self, script):
        return self.call("Runtime.evaluate", expression=script)["result"].get("value")

    def close(self):
        os.close(self.commands)
        self.process.wait()


def slide(label, value):
    page.run(f"""{{
      const slider = document.querySelector('[aria-label="{label}"]');
      slider.value = {value};
      slider.dispatchEvent(new Event("input", {{ bubbles: true }}));
    }}""")


def panel():
    return page.run("""[...document.querySelectorAll(".estimate")].map((it) =>
      it.querySelector("strong").textContent + " at " +
      it.querySelector(".cost").textContent.split(" ")[0]).join(", ")""")


def expect_panel(wanted, within, when=""):
    start = time.monotonic()
    while (says := panel()) != wanted:
        assert time.monotonic() - start < within, f"After {within} s{when}, the panel says {says}"
        time.sleep(0.1)
    print(f"After {time.monotonic() - start:.1f} s{when}, the panel says {says}", flush=True)


def test_a_stalled_worker():
    Network.fault, Network.requests = leave_unanswered, 0
    slide("Seats", 4)
    expect_panel("47 at 8.4, 36 at 10.2, 30 at 12.0", within=100)
    assert Network.requests > 0, "The page asked for no worker"

    slide("Seats", 2)
    time.sleep(6)
    Network.mended.set()
    two_seats = "47 at 8.4, 40 at 10.0, 36 at 11.5"
    expect_panel(two_seats, within=100)
    for _ in range(20):
        time.sleep(0.1)
        assert panel() == two_seats, f"A late worker changed the panel to {panel()}"


# These searches are quick, so nearly all of the time is the wait for a worker.
def test_every_fault():
    for number, (name, fault) in enumerate(FAULTS.items()):
        Network.fault, Network.requests = fault, 0
        slide("Requests", [50, 100][number % 2])
        expect_panel(QUIET_ANSWERS[number % 2], within=20, when=f" with {name}")
        assert Network.requests > 0, "The page asked for no worker"


def run(test):
    global page
    server = http.server.ThreadingHTTPServer(("127.0.0.1", 0), Network)
    threading.Thread(target=server.serve_forever, daemon=True).start()
    with tempfile.TemporaryDirectory(ignore_cleanup_errors=True) as profile:
        page = Chromium(profile)
        try:
            page.call("Page.navigate", url=f"http://127.0.0.1:{server.server_port}/")
            expect_panel("47 at 8.4, 36 at 10.3, 29 at 12.0", within=100)
            test()
        finally:
            page.close()


# Most of the time is spent waiting, so each test has a process, a server and a browser of its own.
if __name__ == "__main__":
    with multiprocessing.Pool(2, maxtasksperchild=1) as pool:
        pool.map(run, [test_a_stalled_worker, test_every_fault])
