#!/bin/sh
# Runs README.md's examples through the built program, $PROGRAM, and tries its other exit codes.
set -eu
examples=$(dirname "$0")/../examples

# Runs the program with its output in the named file, and checks its exit code.
expect_exit() {
  expected=$1 output=$2
  shift 2
  code=0
  "$PROGRAM" "$@" > "$output" 2> err || code=$?
  [ "$code" = "$expected" ] || { echo "$*: exited with $code, not $expected: $(cat err)"; exit 1; }
}

# README.md shows these files in full, as indented blocks.
for file in logger.tasks logger.out kernel.tasks kernel.out; do
  case $(cat "$examples/../README.md") in
    *"$(sed 's/^./    &/' "$examples/$file")"*) ;;
    *) echo "README.md doesn't show all of examples/$file"; exit 1 ;;
  esac
done

sed 's/#.*//' "$examples/logger.hex" | xxd -r -p > logger.bin
expect_exit 0 out logger.bin "$examples/logger.tasks"
diff "$examples/logger.out" out

grep -v '^limit' "$examples/logger.tasks" > no-limit.tasks
expect_exit 1 out logger.bin no-limit.tasks
grep -qx 'task control: unknown, because of control > parse' out
grep -qx '  0x000028 in parse: a recursive call has no limit' out

expect_exit 2 out "$examples/logger.tasks" logger.bin
if [ -e /dev/full ]; then expect_exit 3 /dev/full logger.bin "$examples/logger.tasks"; fi

sed 's/#.*//' "$examples/kernel.hex" | xxd -r -p > kernel.bin
expect_exit 4 out kernel.bin "$examples/kernel.tasks"
diff "$examples/kernel.out" out
if [ -e /dev/full ]; then expect_exit 3 /dev/full kernel.bin "$examples/kernel.tasks"; fi

expect_exit 4 out --only control --only irq kernel.bin "$examples/kernel.tasks"
sed '/^task idle:/,/^$/d; /^  task idle:/d' "$examples/kernel.out" | diff - out
[ "$(cat err)" = "stackdepth: task idle isn't shown, and is 4 short" ]

# If the report is lost, that's the only reason given.
if [ -e /dev/full ]; then
  expect_exit 3 /dev/full --only control kernel.bin "$examples/kernel.tasks"
  [ "$(wc -l < err)" = 1 ]
fi
