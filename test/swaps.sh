#!/bin/sh
# Tests stand-ins on a real disk, with links, permissions and a named pipe.
set -eu
. "$(dirname "$0")/helpers.sh"

umask 022
level=1.lvl
write game/art/title.png full
write game/demo/title.png demo
write game/w3/boss.png unfinished
write game/w3/lava.png unfinished
ln -s art/title.png game/soft.png
ln game/art/title.png game/hard.png
ln -s art game/shared
ln -s ../w3/boss.png game/demo/soft_boss.png
ln game/w3/boss.png game/demo/hard_boss.png
ln -s ../../plan game/demo/away.png
mkfifo game/demo/pipe.png

# Exports a level that has this text, by a plan with this swap, and checks the exit code.
export_swapped() { export_level "$1" "$2" "swap $3"; }

# Only the name in the line is swapped, and not a linked file's other names.
names='art/title.png soft.png hard.png shared/title.png'
for swapped in $names; do
  export_swapped 0 "$names" "$swapped <- demo/title.png"
  for name in $names; do
    if [ $name = $swapped ]; then source=demo/title.png; else source=art/title.png; fi
    cmp demo/$name game/$source
  done
done

# A file can't stand in for itself under any of its names, whether or not it's reached.
for swapped in $names; do
  for stand_in in $names art/../hard.png; do
    for text in $swapped ''; do
      export_swapped 2 "$text" "$swapped <- $stand_in"
      expect_text err "line 3 of the plan: \"$swapped\" and its stand-in are the same file"
      test ! -e demo
    done
  done
done

# A forbidden file's other names still stop the export, and none of them can be a stand-in.
for name in demo/soft_boss.png demo/hard_boss.png; do
  export_swapped 0 $name "$name <- demo/title.png"
  cmp demo/$name game/demo/title.png
  export_swapped 1 "w3/boss.png $name" 'w3/boss.png <- demo/title.png'
  expect_text err "$name is forbidden as w3/boss.png, but is reached"
  for swapped in art/title.png w3/lava.png; do
    export_swapped 1 $swapped "$swapped <- $name"
    expect_text err "But the stand-in $name is forbidden as w3/boss.png."
    test ! -e demo
  done
done

# The copy has the stand-in's permissions.
for modes in '755 600' '600 755'; do
  chmod "${modes% *}" game/art/title.png
  chmod "${modes#* }" game/demo/title.png
  export_swapped 0 art/title.png 'art/title.png <- demo/title.png'
  test "$(stat -c %a demo/art/title.png)" = "${modes#* }"
done

# A pipe isn't waited for, and a link that isn't followed isn't a file.
export_swapped 1 art/title.png 'art/title.png <- demo/pipe.png'
expect_text err "But the stand-in demo/pipe.png can't be read"
for sides in 'art/title.png <- demo/away.png' 'demo/away.png <- demo/title.png'; do
  export_swapped 2 art/title.png "$sides"
  expect_text err 'line 3 of the plan: "demo/away.png"'
done
