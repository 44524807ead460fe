#!/bin/sh
# The search's worker is fetched again after each change, and that fails once the network has gone
# or the site has been redeployed. A page test has no real workers, so this serves the built site
# without that script, and reads the panel in Chromium.
set -eu
site=$(mktemp -d)
cp -R "$SITE/." "$site"
rm "$site"/assets/worker-*.js
timeout 320 python3 -u -m http.server 0 --bind 127.0.0.1 --directory "$site" >"$site/log" 2>&1 &
server=$!
trap 'kill "$server"; rm -rf "$site" || true' EXIT
until port=$(grep -so 'port [0-9]*' "$site/log"); do kill -0 "$server"; sleep 0.1; done

# The second visit opens a saved plan with a floor. The page's own policy lets it load this script.
cat >"$site/floor.js" <<'END'
localStorage.setItem("draft", JSON.stringify({
  points: [164, 199, 60, 48, 291, 257], closed: [], fleet_size: 30, walk_minutes: 4,
  detour_percent: 50, requests_per_hour: 450, floor_percent: 80,
}));
END
sed 's|<head>|&<script src="/floor.js"></script>|' "$site/index.html" >"$site/floor.html"

# The third opens with 2 seats, moves to 3 once it has its answers, and then to 4 in mid-search.
# It copies the answers to the end of the page before the first move, after it and before the next.
cat >"$site/seats.js" <<'END'
localStorage.setItem("draft", JSON.stringify({
  points: [164, 199, 60, 48, 291, 257], closed: [], fleet_size: 30, walk_minutes: 4,
  detour_percent: 50, requests_per_hour: 450, floor_percent: 0, seats: 2,
}));
const sleep = (ms) => new Promise((wake) => setTimeout(wake, ms));
const answers = () =>
  [...document.querySelectorAll(".estimate strong")].map((it) => it.textContent).join(" ");
function copyAnswers() {
  document.body.appendChild(document.createElement("strong")).textContent = answers();
}
function setSeats(count) {
  const slider = document.querySelector("[aria-label=Seats]");
  slider.value = count;
  slider.dispatchEvent(new Event("input", { bubbles: true }));
}
(async () => {
  while (!/^\d+ \d+ \d+$/.test(answers())) await sleep(50);
  copyAnswers();
  setSeats(3);
  await sleep(20);
  copyAnswers();
  await sleep(450);
  copyAnswers();
  setSeats(4);
})();
END
sed 's|<head>|&<script src="/seats.js"></script>|' "$site/index.html" >"$site/seats.html"

expect_panel() {
  says=$(
    timeout 100 "${CHROME_PATH:-chromium}" --headless --no-sandbox --disable-gpu \
      --user-data-dir="$site/profile" --virtual-time-budget=20000 \
      --dump-dom "http://127.0.0.1:${port#port }/$1" 2>/dev/null |
      sed 's/<!--[^>]*>//g' | grep -oE '(<strong>|class="cost">)[^<]*' | sed 's/^[^>]*>//'
  )
  echo "The panel says:" $says
  [ "$says" = "$2" ]
}

expect_panel "" "47
8.4 min door to door · worst: Docks 84%
36
10.3 min door to door · worst: Downtown 84%
29
12.0 min door to door · worst: Outskirts 77%"

expect_panel floor.html "47
8.4 min door to door · worst: Docks 84%
36
10.3 min door to door · worst: Downtown 84%
30
11.9 min door to door · worst: Outskirts 80%"

expect_panel seats.html "47
8.4 min door to door · worst: Docks 84%
36
10.2 min door to door · worst: Downtown 84%
30
12.0 min door to door · worst: Outskirts 76%
47 40 36
47 … …
47 … …"
