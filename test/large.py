#!/usr/bin/env python3
"""Runs each command on a large game. An argument sets the number of levels."""
import filecmp
import os
import sys

from helpers import run_timed, write

LEVELS = int(sys.argv[1]) if len(sys.argv) > 1 else 2000


def expect_exit(code, *arguments):
    answer, _ = run_timed(" ".join(arguments), *arguments)
    assert answer.code == code, answer.stderr[:1000]
    return answer


# One long chain of levels. Each has a frame of its own, and a pattern for everyone's sounds.
for level in range(LEVELS):
    write(
        f"game/levels/{level}.lvl",
        f"exit {level + 1}.lvl\nframes art/e{level}_%02d.png\nsounds sfx/{{name}}.wav\nmap map.json",
    )
    write(f"game/art/e{level}_01.png", "\0")
    write(f"game/art/e{level}_draft.png", "\0")
    write(f"game/sfx/{level}.wav", "\0")
last = f"levels/{LEVELS}.lvl"
write(f"game/{last}", "")

# A tile map on one line, with its only reference at the very end.
tiles = ",".join(str(tile % 50_000) for tile in range(LEVELS * 1000))
write("game/map.json", f'{{"tiles":[{tiles}],"image":"tiles.png"}}')
write("game/tiles.png", "\0")
write("plan", "start levels/0.lvl\n")

listed = expect_exit(0, "list", "plan", "game").stdout.splitlines()
assert len(listed) == 3 * LEVELS + 3
assert expect_exit(0, "why", "plan", "game", last).stdout.count(" -> ") == LEVELS

expect_exit(0, "export", "plan", "game", "demo")
exported = [
    os.path.relpath(f"{folder}/{name}", "demo")
    for folder, _, names in os.walk("demo")
    for name in names
]
assert sorted(exported) == listed

write("plan", f"start levels/0.lvl\nforbid {last}\n")
assert expect_exit(1, "export", "plan", "game", "stopped").stderr.count(" -> ") == LEVELS
assert not os.path.exists("stopped")

# Every level has a shut door to every sound, and a line of its own for its frame.
frames = "".join(f"shut levels/{n}.lvl -> art/e{n}_01.png\n" for n in range(LEVELS))
idle = "shut ** -> levels/0.lvl\n"
write("plan", f"start levels/0.lvl\nforbid sfx\nshut levels -> sfx\n{frames}{idle}")
silent = expect_exit(0, "export", "plan", "game", "silent")
assert silent.stdout.endswith(f"The demo has {LEVELS * (LEVELS + 1):,} dead ends.\n")
assert silent.stderr == f"line {LEVELS + 4} of the plan: warning: this shuts no door\n"
assert sorted(os.listdir("silent")) == ["levels", "map.json", "tiles.png"]

# The second half of the levels is behind one door.
half = LEVELS // 2
write("plan", f"start levels/0.lvl\nshut levels -> levels/{half}.lvl\nshut levels -> sfx/0.wav\n")
assert expect_exit(0, "list", "plan", "game", "--dead-ends").stdout.count("\n") == half + 1
opened = expect_exit(1, "why", "plan", "game", last).stdout
assert (opened.count(" -> "), opened.count("(shut by line 2)")) == (LEVELS, 1)

# Each level stands in for the one after it, and one sound for all the frames.
levels = "".join(f"swap levels/{n + 1}.lvl <- levels/{n}.lvl\n" for n in range(LEVELS))
frames = "".join(f"swap art/e{n}_01.png <- sfx/0.wav\n" for n in range(LEVELS))
write("plan", f"start levels\n{levels}{frames}")
assert expect_exit(0, "list", "plan", "game").stdout.count(" <- ") == 2 * LEVELS
assert expect_exit(0, "why", "plan", "game").stdout.count(", and swapped for ") == 2 * LEVELS
assert expect_exit(0, "export", "plan", "game", "swapped").stderr == ""
for level in range(LEVELS):
    assert filecmp.cmp(f"swapped/levels/{level + 1}.lvl", f"game/levels/{level}.lvl", shallow=False)

# Very long arithmetic at each place in a name, and names nested deep inside each other.
formula = "n" + " - f(2)" * (LEVELS * 50)
nested = '"x" .. f(' * (LEVELS * 10)
write(
    "game/long.script",
    f'{formula} .. "/e0_" .. {formula} .. "1.p" .. {formula}\n{nested}"art/e1_0" .. n % 2 .. ".png"',
)
write("plan", "start long.script\n")
joined = expect_exit(0, "list", "plan", "game")
assert (joined.stdout, joined.stderr) == ("art/e0_01.png\nart/e1_01.png\nlong.script\n", "")

# A minified script, with every join and as many missing names on one line.
calls = (f'f("art/e{n}_0"+n+".png");f("art/gone{n}.png");' for n in range(LEVELS))
write("game/long.script", "".join(calls))
minified = expect_exit(0, "list", "plan", "game")
assert minified.stdout.count("\n") == LEVELS + 1 and minified.stderr.count("\n") == LEVELS
