#!/bin/sh
# Tests symbolic and hard links on a real disk.
set -eu
. "$(dirname "$0")/helpers.sh"

level=w1/1.lvl
mkdir -p game/w1
write game/w3/boss.lvl unfinished
write game/art/sky.png sky
write game/fire/lava.png lava
write game/fire/ash.png ash
write outside/key.png private
ln -s ../art/sky.png game/w1/backdrop.png
ln -s ../art game/w1/shared
ln -s ../w3/boss.lvl game/w1/soft.lvl
ln game/w3/boss.lvl game/w1/hard.lvl
ln -s "$PWD/game/w3/boss.lvl" game/w1/absolute.lvl
ln -s ../w3 game/w1/next
ln -s ../fire/lava.png game/w3/lava.png
ln game/fire/ash.png game/w3/ash.png
ln -s ../../outside game/w1/away
ln -s "$PWD/outside/key.png" game/w1/key.png
ln -s .. game/w1/up
ln -s loop game/w1/loop
ln -s nowhere game/w1/dangling.png

# A link is shipped as a plain file, and the bad links that nothing reaches do no harm.
export_level 0 'backdrop.png shared/*.png dangling.png'
expect_text err '"dangling.png" matches no file'
test "$(find demo ! -type d -printf '%y %P\n' | sort | xargs)" \
  = 'f w1/1.lvl f w1/backdrop.png f w1/shared/sky.png'
cmp demo/w1/backdrop.png game/art/sky.png

# Nor do they print anything.
export_level 0 ''
diff /dev/null err

for name in soft.lvl hard.lvl absolute.lvl next/boss.lvl; do
  export_level 1 $name
  expect_text err "w1/$name is forbidden as w3/boss.lvl"
  test ! -e demo
done

# A link in a forbidden folder forbids its target too.
for name in lava.png ash.png; do
  export_level 1 fire/$name
  expect_text err "fire/$name is forbidden as w"
  test ! -e demo
done

for name in key.png away/key.png 'a{x}/key.png' up/art/sky.png loop; do
  export_level 1 "$name"
  expect_text err "can't be read"
  test ! -e demo
done

# Exports a level that has this text, with its doors to one name shut.
export_shut() { export_level "$1" "$2" "shut $level -> $3"; }

# A door is only shut by the name that it leads to, so no link lets a forbidden file through.
for name in soft.lvl hard.lvl next/boss.lvl; do
  export_shut 1 $name w3
  expect_text err "w1/$name is forbidden as w3/boss.lvl"
  export_shut 1 "$name w3/boss.lvl" w1/$name
  expect_text err 'w3/boss.lvl is forbidden'
  export_shut 0 $name w1/$name
  test "$(find demo ! -type d)" = demo/w1/1.lvl
done

# The same goes for the name that it leads from.
ln -s 1.lvl game/w1/again.lvl
export_shut 1 'again.lvl w3/boss.lvl' w3
expect_text err 'w1/again.lvl:1: "w3/boss.lvl" -> w3/boss.lvl'
rm game/w1/again.lvl

# A door to a link that isn't followed can be shut, but not by what may be behind it.
export_shut 0 away/key.png w1/away
export_shut 1 away/key.png '**/key.png'
export_shut 2 away/key.png w1/away/key.png

# A name behind such a link doesn't hide the others in its string.
export_shut 0 '"away/key.png, art/sky.png"' w1/away
test -e demo/art/sky.png
export_shut 1 '"away/key.png, w3/boss.lvl"' w1/away
expect_text err 'w3/boss.lvl is forbidden'

# What's behind a link that isn't followed might lead anywhere.
write plan 'start w1/1.lvl' 'forbid w3'
write outside/hero.sprite art/sky.png
write game/w1/1.lvl away/hero.sprite
run 1 why plan game art/sky.png
echo "art/sky.png stays behind: no start leads to it, unless through a file that can't be read" \
  | diff - out

# A bad link doesn't excuse a forbid line that would protect nothing.
write game/w1/1.lvl w3/boss.lvl
for spelling in '**/bos.lvl' w1/up/w3; do
  write careless 'start w1/1.lvl' "forbid $spelling"
  run 2 export careless game demo
  expect_text err "\"$spelling\" matches no file"
done

# A forbid line that covers a link which leaves the assets stops the export, whatever is reached.
mkdir game/w4
ln -s ../game/w3 game/secret
ln -s ../../game/w3/boss.lvl game/w4/boss.lvl
for link in secret w4/boss.lvl; do
  spelling=${link%/*}
  write blind 'start w1/1.lvl' "forbid $spelling"
  for text in '' w3/boss.lvl; do
    write game/w1/1.lvl "$text"
    run 1 export blind game demo
    expect_text err "line 2 of the plan: \"$spelling\" can't be checked, as $link is a link that"
    test ! -e demo
  done
  run 0 why blind game w3/boss.lvl
  expect_text out 'w3/boss.lvl is reached:'
done

# One that covers a link which isn't followed for another reason only warns.
: > game/w1/1.lvl
ln -s "$PWD/game" game/w1/top
for link in w1/loop w1/up w1/top; do
  write blind 'start w1/1.lvl' "forbid $link"
  run 0 list blind game
  expect_text err "line 2 of the plan: warning: \"$link\" can't be checked at $link ("
  test "$(wc -l < err)" = 1
done

# A link doesn't hide that OUT is among the assets.
ln -s game/art alias
: > game/w1/1.lvl
run 2 export plan game alias --replace
test -e game/art/sky.png
run 2 export plan game game/w1/away --replace
test -L game/w1/away
test -e outside/key.png

# Nor may OUT go through a link in the assets, to files that the game uses.
write outside/w1/song.ogg song
run 2 export plan game game/w1/away/w1 --replace
expect_text err "OUT can't be inside the assets"
test -e outside/w1/song.ogg

# A name climbs from the link that its file was reached through.
write game/art/hero.sprite '../fire/ash.png ../backdrop.png'
export_level 0 shared/hero.sprite
expect_text err '"../fire/ash.png" matches no file'
test -e demo/w1/backdrop.png

# Folders that all link to each other don't make the listing endless.
for a in $(seq 12); do
  mkdir game/m$a
  for b in $(seq 12); do ln -s ../m$b game/m$a/to$b; done
done
export_level 0 ''
export_level 0 m1/to2/to3/to4/a.png
export_level 1 m1/to2/to3/to4/to5/a.png
