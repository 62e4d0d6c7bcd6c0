#!/bin/sh
# Fails if farmers can't join, or the admin can't sign in, in a plain `stet eval src/main.stet`.
# That command picks its own scene, so no test in src/ can see this.
cd "$(dirname "$0")/.." || exit

# It exits with 0 when a line gives false or is stopped, so this counts the lines that give true.
try_lines() {
  output=$(stet eval src/main.stet "$@" <<'LINES'
joined("ann").open_tab("/").is_visible("Describe my farm")
signed_in("admin").open_tab("/").is_visible("People")
import ./fixtures { agreed, summer_farmer, winter_farmer }
ann = winter_farmer("ann"); id = agreed(ann, summer_farmer("bo")); ann.open_tab("/exchanges/{id}").is_visible("Remainder: you give 1 milking more than bo.")
LINES
  ) && [ "$(printf '%s\n' "$output" | grep -c ' => true$')" = 3 ] && return
  printf 'Each line should give true in: stet eval src/main.stet %s\n%s\n' "$*" "$output"
  exit 1
}

try_lines --scene play
try_lines
