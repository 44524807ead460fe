#!/bin/sh
# The search's worker is fetched again after each change, and that fails once the network has gone
# or the site has been redeployed. A page test has no real workers, so this serves the built site
# without that script, and reads the panel in Chromium.
set -eu
site=$(mktemp -d)
cp -R "$SITE/." "$site"
rm "$site"/assets/worker-*.js
timeout 120 python3 -u -m http.server 0 --bind 127.0.0.1 --directory "$site" >"$site/log" 2>&1 &
server=$!
trap 'kill "$server"; rm -rf "$site" || true' EXIT
until port=$(grep -so 'port [0-9]*' "$site/log"); do kill -0 "$server"; sleep 0.1; done

answers=$(
  timeout 100 "${CHROME_PATH:-chromium}" --headless --no-sandbox --disable-gpu \
    --user-data-dir="$site/profile" --virtual-time-budget=20000 \
    --dump-dom "http://127.0.0.1:${port#port }/" 2>/dev/null |
    sed 's/<!--[^>]*>//g' | grep -o '<strong>[^<]*' | sed 's/<strong>//' | paste -sd ' '
)

echo "The panel says: $answers"
[ "$answers" = "47 36 29" ]
