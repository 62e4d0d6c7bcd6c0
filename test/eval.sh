#!/bin/sh
# Fails unless a plain `stet eval src/main.stet` runs the app just as the tests' `play` does.
# That command picks its own scene, so no test in src/ can see this.
cd "$(dirname "$0")/.." || exit

# The last line gives a whole mail, which shows the settings that no screen does.
try_lines() {
  stet eval src/main.stet "$@" <<'LINES'
joined("ann").open_tab("/").is_visible("Describe my farm")
signed_in("admin").open_tab("/").is_visible("People")
import ./fixtures { agreed, invited, summer_farmer, winter_farmer }
ann = winter_farmer("ann"); id = agreed(ann, summer_farmer("bo")); ann.open_tab("/exchanges/{id}").is_visible("Remainder: you give 1 milking more than bo.")
since = checkpoint(); _ = invited("cy", :adviser); since.outgoing_calls("MAIL").map(it => it.text)
LINES
}

fail() {
  printf '%s\n\nWith no option:\n%s\n\nWith --scene play:\n%s\n' "$1" "$plain" "$as_in_tests"
  exit 1
}

plain=$(try_lines)
as_in_tests=$(try_lines --scene play)
[ "$plain" = "$as_in_tests" ] || fail "A plain stet eval doesn't run the app as the tests do."

# stet eval can exit with 0 when a line has gone wrong, so this reads its answers.
[ "$(printf '%s\n' "$plain" | grep -c -e ' => true$' -e ' => \["MAIL cy@')" = 4 ] ||
  fail "Three lines should give true, and the last a mail."
