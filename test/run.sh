#!/bin/sh
# Tests the built program, $PROGRAM, with real child processes. It runs in an empty folder.
set -eu

# Runs a command, saves what it prints in the files out and err, and checks its exit code.
expect_exit() {
  expected_code=$1
  shift
  code=0
  "$@" > out 2> err || code=$?
  if [ "$code" != "$expected_code" ]; then
    echo "$*: expected exit code $expected_code, but got $code: $(cat out err)"
    exit 1
  fi
}

expect_text() {
  grep -qF -- "$2" "$1" || { echo "expected '$2' in $1, but got: $(cat "$1")"; exit 1; }
}

expect_gone() {
  if kill -0 "$(cat "$1")" 2> /dev/null; then echo "the process in $1 is still running"; exit 1; fi
}

expect_exit 2 "$PROGRAM" missing
expect_text err 'no such file or folder'

expect_exit 0 "$PROGRAM" --help
expect_text out usage

# The examples in README.md.
ln -s "$(dirname "$0")/../examples" examples
expect_exit 0 "$PROGRAM" examples/relay.plan
diff - out <<'END'
The rehearsal finished at tick 21.

BUNDLE   SOURCE  DESTINATION  CREATED  FATE                 TOOK  RETURNS  ROUTE
oslo-1   oslo    perth        0        delivered at 12      12    0        oslo [2-3] sat [10-12] perth
oslo-2   oslo    perth        1        dropped by sat at 7  -     0        oslo [2-3] sat (expired)
perth-1  perth   oslo         4        delivered at 19      15    0        perth [10-12] sat [18-19] oslo
perth-2  perth   oslo         13       held by perth        -     0        perth

Bundles: 4 created, 2 delivered, 1 held, 1 dropped
Delivery time in ticks: shortest 12, mean 13.5, longest 15
END

expect_exit 0 "$PROGRAM" examples/congested.plan
diff - out <<'END'
The rehearsal finished at tick 14.

BUNDLE  SOURCE  DESTINATION  CREATED  FATE                 TOOK  RETURNS  ROUTE
oslo-1  oslo    perth        0        delivered at 12      12    0        oslo [2-3] sat [10-12] perth
oslo-2  oslo    perth        0        delivered at 13      13    0        oslo [3-4] sat [11-13] perth
oslo-3  oslo    perth        0        dropped by sat at 5  -     0        oslo [4-5] sat (no room)

Bundles: 3 created, 2 delivered, 0 held, 1 dropped
Delivery time in ticks: shortest 12, mean 12.5, longest 13

FROM   TO     TICKS  RATE  CARRIED  USED  FULL
oslo   sat    2-4    1000  1800     60%   0
sat    oslo   2-4    1000  0        0%    0
sat    perth  10-12  800   1200     50%   0
perth  sat    10-12  800   0        0%    0

NODE  STORAGE  PEAK  AT
sat   1500     1200  4
END

# It acknowledges tick 0, and then hangs, in a process of its own that ignores SIGTERM.
cat > hangs.sh <<'END'
trap '' TERM
read -r message
echo '{"ack":0,"create":[{"id":"x","destination":"good"}]}'
read -r message
sleep 100 &
echo $! > sleeper
wait
END
cat > hangs.plan <<'END'
node good python3 examples/router.py
node stuck sh hangs.sh
contact good stuck from 0 to 5 delay 1
END

expect_exit 1 "$PROGRAM" hangs.plan --deadline 4s
expect_text out 'The rehearsal stopped at tick 1.'
expect_text out 'Node stuck missed the acknowledgement deadline.'
expect_text out 'held by stuck'
expect_gone sleeper

rm sleeper
"$PROGRAM" hangs.plan --deadline 30s > out &
harness=$!
for _ in $(seq 200); do [ -s sleeper ] || sleep 0.1; done
kill -TERM $harness
code=0
wait $harness 2> /dev/null || code=$?
[ $code = 143 ]
expect_text out 'The rehearsal was interrupted at tick 1.'
expect_text out 'held by stuck'
expect_gone sleeper

# A node that has missed the deadline still has time to save its work.
cat > saves.sh <<'END'
trap 'sleep 0.2; echo saved >&2; exit 0' TERM
read -r message
sleep 100 &
wait
END
cat > saves.plan <<'END'
node good python3 examples/router.py
node late sh saves.sh
contact good late from 0 to 1 delay 1
END

expect_exit 1 "$PROGRAM" saves.plan --deadline 4s
expect_text err saved
diff - out <<'END'
The rehearsal stopped at tick 0.
  Node late missed the acknowledgement deadline.

No bundles were created.
END

# A node that outstays the last tick is noted, even if it then exits with 0 on SIGTERM.
cat > lingers.sh <<'END'
trap "$1" TERM
read -r message
echo '{"ack":0}'
sleep 100 &
wait
END
cat > lingers.plan <<'END'
node ignores sh lingers.sh ''
node obeys sh lingers.sh 'exit 0'
node good python3 examples/router.py
END

expect_exit 0 "$PROGRAM" lingers.plan --deadline 4s
diff - out <<'END'
The rehearsal finished at tick 0.
  After that, node ignores didn't exit in time, and was stopped.
  After that, node obeys didn't exit in time, and was stopped.

No bundles were created.
END

cat > broken.plan <<'END'
node absent ./no-such-program
node crashes sh -c 'echo out of fuel >&2; exit 7'
node chatty yes
END

expect_exit 1 "$PROGRAM" broken.plan
expect_text out "Node absent didn't acknowledge: it couldn't be started (no such file or folder)."
expect_text out "Node crashes didn't acknowledge: it exited with code 7."
expect_text out "Node chatty printed \`y\`, which isn't an acknowledgement"
expect_text err 'out of fuel'

# The deadline holds while one node floods its pipe, and another leaves its own full.
cat > sends_much.py <<'END'
import json, sys
input()
print(json.dumps({"ack": 0, "create": [{"id": "x", "destination": "elsewhere"}],
                  "send": [{"id": "x", "to": "deaf", "payload": "y" * 1_000_000}]}), flush=True)
input()
print('{"ack":1}', flush=True)
sys.stdin.read()
END
cat > jams.sh <<'END'
read -r message
echo '{"ack":0}'
case $1 in
  deaf) exec sleep 100 ;;
  mute) exec sleep 100 >&- ;;
  floods) read -r message; exec yes ;;
esac
END
cat > jams.plan <<'END'
node good python3 sends_much.py
node deaf sh jams.sh deaf
node mute sh jams.sh mute
node floods sh jams.sh floods
contact good deaf from 0 to 0 delay 1
END

expect_exit 1 "$PROGRAM" jams.plan --deadline 4s
cut -d : -f 1 out | head -n 5 > ending
diff - ending <<'END'
The rehearsal stopped at tick 1.
  Node deaf missed the acknowledgement deadline.
  Node mute missed the acknowledgement deadline.
  Node floods printed `y`, which isn't an acknowledgement

END
expect_text out 'held by deaf'

# The node suspends the harness for longer than the deadline, as Ctrl-Z would, and at once prints
# more than a pipe holds. It does that when it's told of tick 0, and again when its input ends.
cat > suspends.py <<'END'
import os, signal, sys, threading

def print_while_suspended(line):
    harness = int(open("harness").read())
    os.kill(harness, signal.SIGSTOP)
    threading.Timer(4, os.kill, [harness, signal.SIGCONT]).start()
    print(line, flush=True)

input()
print_while_suspended('{"ack":0' + " " * 1_000_000 + "}")
sys.stdin.read()
print_while_suspended("goodbye" * 1_000_000)
END
echo 'node prompt python3 suspends.py' > suspends.plan

expect_exit 0 sh -c 'echo $$ > harness; exec "$0" suspends.plan --deadline 3s' "$PROGRAM"
printf 'The rehearsal finished at tick 0.\n\nNo bundles were created.\n' | diff - out

# A line that never ends is given up on, long before it could use up the memory.
cat > endless.plan <<'END'
node good python3 examples/router.py --send 0 endless 9
node endless sh -c 'head -c 200000000 /dev/zero; exec sleep 100'
END

expect_exit 1 "$PROGRAM" endless.plan
expect_text out 'Node endless printed a line of more than 64,000,000 bytes (see --max-answer).'
expect_text out 'held by good'
