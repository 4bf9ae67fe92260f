#!/bin/sh
# Fills in the sample curses form through the built relay, with tmux as a handheld of 32 by 10.
set -e
if ! command -v tmux >/dev/null; then echo "tmux isn't installed" >"$SKIP_FILE"; exit 0; fi
export LC_ALL=C.UTF-8
form="$(cd "$(dirname "$0")/.." && pwd)/examples/crate_form.py"

handheld() { tmux -u -S ./socket -f /dev/null "$@"; }
trap 'handheld kill-server' EXIT

# Waits for the first pattern, and fails if the second shows before it does.
see() {
  for _ in $(seq 200); do
    screen=$(handheld capture-pane -p)
    if [ -n "$2" ] && echo "$screen" | grep -q -- "$2"; then break; fi
    if echo "$screen" | grep -q -- "$1"; then return; fi
    sleep 0.05
  done
  echo "never saw: $1"
  handheld capture-pane -p
  exit 1
}

handheld new-session -d -x 32 -y 10 \
  sh -c 'timeout --foreground 100 "$0" "$1"; echo "exit $?"; sleep 20' "$PROGRAM" "$form" \; \
  set status off

see '^ Crate number .*\]$'
handheld send-keys 4471 Tab Tab Tab
see '^ Insured value .*\]$'
see ' EUR 12,500,000.00'
handheld send-keys Tab
see '^ Humidity % .*\]$'
handheld send-keys 88
see '^ WARNING: humidity 88% is over→'
for key in BSpace BSpace 7 1; do sleep 0.3; handheld send-keys $key; done
see 'Humidity %: *71'
see '^ WARNING: humidity 71% is over→'
see "^←the lender's limit of 55%" 88%
see '^ WARNING: humidity 71% is over→' 88%

handheld send-keys C-g End
see '^ PAN'
handheld send-keys C-g
see '^ Empty 6, warnings 1$'
see '^ Crate number: 4471$'
see '^ Insured value: EUR→$'
handheld send-keys Right Right
see '^ Damage seen: (empty)$'
handheld send-keys End
see '^ (end)$' 88%
handheld send-keys Enter BTab
see '^ Insured value .*\]$'
handheld resize-window -x 14 -y 6
see '^…[0-9,]*\.00'
handheld send-keys C-g
see '^… *$'
handheld send-keys Enter
see '^…[0-9,]*\.00'

handheld send-keys F10
see 'exit 0'
