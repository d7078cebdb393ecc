#!/bin/sh
# Tests the output and exit codes of the built program, $PROGRAM. It runs in an empty folder.
set -eu
. "$(dirname "$0")/helpers.sh"

# Any change to a file or a folder shows in its line, if only by the time.
describe_assets() { find game -printf '%p %y %m %n %s %i %C@\n' | sort; }

umask 022
mkdir -p game/art
write plan 'start w1/1.lvl' 'forbid w3'
write game/w1/1.lvl 'frames art/run_%d.png'
write game/w3/1.lvl unfinished
printf '\0one' > game/art/run_1.png

run 0 list plan game
printf 'art/run_1.png\nw1/1.lvl\n' | diff - out

# A named pipe is refused, and not waited for.
mkfifo game/art/run_2.png
run 1 list plan game
expect_text err "art/run_2.png is reached, but can't be read"
rm game/art/run_2.png

# Odd names and bytes are copied exactly, and a program can still be run.
printf '"caf\351 au lait.png" art/*.odd launch.sh' >> game/w1/1.lvl
printf '\0\377' > "$(printf 'game/caf\351 au lait.png')"
: > "$(printf 'game/art/line\nbreak\033.odd')"
write game/launch.sh 'exit 0'
chmod +x game/launch.sh
chmod 600 game/w1/1.lvl
umask 027
describe_assets > before
mkdir empty
run 0 export plan game empty
run 0 export plan game/ demo/
expect_text out 'Exported 5 files, and left 1 behind.'
test "$(diff -r game demo)" = 'Only in game: w3'
test -x demo/launch.sh
test "$(stat -c %a demo/w1/1.lvl demo/art/run_1.png | xargs)" = '600 640'

run 2 export plan game demo
run 0 export --replace plan game demo

# The assets are as they were, and share nothing with the demo.
echo edited >> demo/launch.sh
describe_assets | diff before -
run 0 export --replace plan game demo

# A signal in the middle of a copy leaves the earlier demo, and no unfinished one.
truncate -s 4G game/art/run_3.png
for signal in 1 2 15; do
  # A background job, or one under nohup, would otherwise begin by ignoring some of these.
  env --default-signal "$PROGRAM" export plan game demo --replace 2> err &
  while [ ! -e .partial-tree-of-demo ] && kill -0 $!; do sleep 0.01; done
  kill -$signal $!
  expect_exit $((128 + signal)) wait $!
  test ! -e .partial-tree-of-demo
done
rm game/art/run_3.png
test "$(diff -r game demo)" = 'Only in game: w3'
