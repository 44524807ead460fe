#!/usr/bin/env python3
# Each search fetches its worker's script, which fails once the network has gone or the site has
# been redeployed. A page test has no real workers, so this serves the built site to Chromium with
# nothing cached, mistreats the page's requests, and reads the panel.
import contextlib, fcntl, http.server, json, multiprocessing, os, subprocess, tempfile, threading
import time

# The network


class Network(http.server.SimpleHTTPRequestHandler):
    fault = None
    worker_requests = 0
    mended = threading.Event()

    def __init__(self, *arguments):
        super().__init__(*arguments, directory=os.environ["SITE"])

    def log_message(self, *_):
        pass

    def end_headers(self):
        self.send_header("Cache-Control", "no-store")
        super().end_headers()

    def do_GET(self):
        Network.worker_requests += is_for_worker(self)
        try:
            (Network.fault or answer)(self)
        except ConnectionError:
            pass  # The page has given up on this request.


def is_for_worker(request):
    return request.path.startswith("/assets/worker-")


def answer(request):
    http.server.SimpleHTTPRequestHandler.do_GET(request)


def leave_unanswered(request):
    Network.mended.wait(200)
    answer(request)


def send(request, status, kind, body, length=None):
    request.send_response(status)
    request.send_header("Content-Type", kind)
    request.send_header("Content-Length", length or len(body))
    request.end_headers()
    request.wfile.write(body)


def lose_worker(request):
    if is_for_worker(request):
        request.send_error(404)
    else:
        answer(request)


def stall_halfway(request):
    send(request, 200, "text/javascript", b"// The rest", length=9999)
    time.sleep(200)


def answer_after(seconds):
    return lambda request: (time.sleep(seconds), answer(request))


FAULTS = {
    "a dropped connection": lambda request: None,
    "a server's error": lambda request: send(request, 503, "text/plain", b"Try later"),
    "a sign-in page": lambda request: send(request, 200, "text/html", b"<h1>Sign in</h1>"),
    "an empty script": lambda request: send(request, 200, "text/javascript", b""),
    "a broken script": lambda request: send(request, 200, "text/javascript", b"function ("),
    "a reply that's cut off": lambda request: send(request, 200, "text/javascript", b"//", 9999),
    "a reply that stalls halfway": stall_halfway,
    "a reply that's just in time": answer_after(4.8),
    "a reply that's just too late": answer_after(5.1),
    "no fault any more": None,
}

# The page


class Chromium:
    """Speaks the DevTools protocol, which Chromium reads from file 3 and writes to file 4."""

    def __init__(self, profile):
        (its_input, self.commands), (self.replies, its_output) = os.pipe(), os.pipe()
        ends = [fcntl.fcntl(end, fcntl.F_DUPFD, 10) for end in (its_input, its_output)]
        self.process = subprocess.Popen(
            ["timeout", "500", os.environ.get("CHROME_PATH", "chromium"), "--headless",
             "--no-sandbox", "--disable-gpu", "--remote-debugging-pipe",
             f"--user-data-dir={profile}"],
            preexec_fn=lambda: (os.dup2(ends[0], 3), os.dup2(ends[1], 4)),
            close_fds=False, stderr=subprocess.DEVNULL)
        for end in ends + [its_input, its_output]:
            os.close(end)
        self.unread, self.session = b"", {}
        tab = self.call("Target.createTarget", url="about:blank")
        self.session = self.call("Target.attachToTarget", flatten=True, **tab)

    def call(self, method, **params):
        command = {"id": 1, "method": method, "params": params, **self.session}
        os.write(self.commands, json.dumps(command).encode() + b"\0")
        while True:
            while b"\0" not in self.unread:
                more = os.read(self.replies, 65536)
                assert more, "Chromium has gone"
                self.unread += more
            message, self.unread = self.unread.split(b"\0", 1)
            if "id" in (reply := json.loads(message)):
                return reply["result"]

    def run(self, script):
        reply = self.call("Runtime.evaluate", expression=script, returnByValue=True)
        return reply["result"].get("value")

    def close(self):
        os.close(self.commands)
        self.process.wait()


class Page(Chromium):
    def slide(self, label, value):
        self.run(f"""{{
          const slider = document.querySelector('[aria-label="{label}"]');
          slider.value = {value};
          slider.dispatchEvent(new Event("input", {{ bubbles: true }}));
        }}""")

    def panel(self):
        """Each answer, with the figures under it."""
        return self.run("""[...document.querySelectorAll(".estimate")].map((it) =>
          it.querySelector("strong").textContent + " " + it.querySelector(".cost").textContent)""")

    def bars(self):
        """How far each search has got."""
        return self.run('[...document.querySelectorAll(".bar div")].map((it) => it.style.width)')

    def expect_panel(self, wanted, within=100, when=""):
        start = time.monotonic()
        while (says := self.panel()) != wanted:
            assert time.monotonic() - start < within, f"After {within} s{when}, it says {says}"
            time.sleep(0.1)
        print(f"After {time.monotonic() - start:.1f} s{when}, the panel says {says}", flush=True)


@contextlib.contextmanager
def open_page(saved_plan=None):
    server = http.server.ThreadingHTTPServer(("127.0.0.1", 0), Network)
    threading.Thread(target=server.serve_forever, daemon=True).start()
    with tempfile.TemporaryDirectory(ignore_cleanup_errors=True) as profile:
        with contextlib.closing(Page(profile)) as page:
            if saved_plan:
                save = f"localStorage.draft = JSON.stringify({json.dumps(saved_plan)})"
                page.call("Page.enable")
                page.call("Page.addScriptToEvaluateOnNewDocument", source=save)
            page.call("Page.navigate", url=f"http://127.0.0.1:{server.server_port}/")
            yield page


@contextlib.contextmanager
def network_with(fault):
    Network.fault, Network.worker_requests = fault, 0
    yield
    assert Network.worker_requests > 0, "The page asked for no worker"


# What the panel says on a sound network


def line(vans, minutes, worst):
    return f"{vans} {minutes} min door to door · worst: {worst}"


# This leaves out the floor and the seats, as the oldest saved plans do.
OPENING_PLAN = {
    "points": [164, 199, 60, 48, 291, 257], "closed": [], "fleet_size": 30, "walk_minutes": 4,
    "detour_percent": 50, "requests_per_hour": 450,
}

SEARCHING = "… "
SOLO = line(47, 8.4, "Docks 84%")
OPENING = [SOLO, line(36, 10.3, "Downtown 84%"), line(29, 12.0, "Outskirts 77%")]
FLOOR_OF_80 = [SOLO, line(36, 10.3, "Downtown 84%"), line(30, 11.9, "Outskirts 80%")]
TWO_SEATS = [SOLO, line(40, 10.0, "Docks 85%"), line(36, 11.5, "Outskirts 77%")]
FOUR_SEATS = [SOLO, line(36, 10.2, "Downtown 84%"), line(30, 12.0, "Outskirts 76%")]
BY_REQUESTS = {
    50: [line(10, 7.7, "University 83%"), line(7, 9.5, "Docks 79%"),
         line(6, 11.4, "Outskirts 79%")],
    100: [line(15, 7.8, "Outskirts 85%"), line(11, 9.8, "Docks 85%"),
          line(10, 11.6, "Outskirts 77%")],
}

# The tests


def test_a_missing_worker():
    with network_with(lose_worker), open_page() as page:
        page.expect_panel(OPENING)


def test_a_missing_worker_with_a_saved_floor():
    with network_with(lose_worker), open_page({**OPENING_PLAN, "floor_percent": 80}) as page:
        page.expect_panel(FLOOR_OF_80)


def test_a_missing_worker_with_seats_moved_in_mid_search():
    plan = {**OPENING_PLAN, "floor_percent": 0, "seats": 2}
    with network_with(lose_worker), open_page(plan) as page:
        page.expect_panel(TWO_SEATS)
        page.slide("Seats", 3)
        page.expect_panel([SOLO, SEARCHING, SEARCHING], within=0)

        # The searches are under way once one has ruled a fleet out.
        at_first, start = page.bars(), time.monotonic()
        while page.bars() == at_first:
            assert time.monotonic() - start < 100, "No search has begun"
            time.sleep(0.02)
        page.expect_panel([SOLO, SEARCHING, SEARCHING], within=0)

        page.slide("Seats", 4)
        page.expect_panel(FOUR_SEATS)


def test_a_stalled_worker():
    with open_page() as page:
        page.expect_panel(OPENING)
        with network_with(leave_unanswered):
            page.slide("Seats", 4)
            page.expect_panel(FOUR_SEATS)

        page.slide("Seats", 2)
        time.sleep(6)
        Network.mended.set()
        page.expect_panel(TWO_SEATS)
        for _ in range(20):
            time.sleep(0.1)
            assert page.panel() == TWO_SEATS, f"A late worker changed the panel to {page.panel()}"


# These searches are quick, so nearly all of the time is the wait for a worker.
def test_every_fault():
    with open_page() as page:
        page.expect_panel(OPENING)
        for number, (name, fault) in enumerate(FAULTS.items()):
            requests = [50, 100][number % 2]
            with network_with(fault):
                page.slide("Requests", requests)
                page.expect_panel(BY_REQUESTS[requests], within=20, when=f" with {name}")


# Most of the time is spent waiting, so each test has a process, a server and a browser of its own.
if __name__ == "__main__":
    tests = [test for name, test in globals().items() if name.startswith("test_")]
    with multiprocessing.Pool(3, maxtasksperchild=1) as pool:
        for result in [pool.apply_async(test) for test in tests]:
            result.get()
