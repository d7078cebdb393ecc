#!/usr/bin/env python3
"""Lists a game of 40,000 files from long scripts, none of which may cost much more than prose."""
import os

from helpers import run_timed, write

ENEMIES = range(2000)
LINES = range(15_000)
FRAMES = [f"sprites/enemy{enemy}/run_{n}.png" for enemy in ENEMIES for n in range(20)]


def check(form, numbers, reached, limit, script="story.txt"):
    """The script has a line of this form for each number, which takes the place of the @."""
    write(f"game/{script}", "".join(form.replace("@", str(number)) + "\n" for number in numbers))
    write("plan", f"start {script}\n")
    answer, seconds = run_timed(f"{form} in {script}", "list", "plan", "game", timeout=limit)
    assert (answer.code, answer.stderr) == (0, ""), answer.stderr[:1000]
    assert answer.stdout.splitlines() == sorted([script, *reached])
    return seconds


for frame in FRAMES:
    write(f"game/{frame}")

# A slow machine gets longer. Comparing each line with each file takes 100 times as long or more.
limit = max(5, 25 * check('"This is line @ of the story."', LINES, [], None))

check('"{i}This is line @ of the story.{/i}"', LINES, [], limit)
check('"{name} took the gold @. Score: {n}"', LINES, [], limit)
check('"*He sighs @ times.*"', LINES, [], limit)
check('load(root .. "/sprites/enemy@/run_" .. n .. ".png")', ENEMIES, FRAMES, limit)

# Nor does it matter where a line's variable parts are, how they're written, or where its file is.
for variable in ["{name}", "%s", "%d", "*", "**", "$name"]:
    check(f'"{variable} takes @ coins. {variable} leaves."', LINES, [], limit)
for form in [
    '"{a} @. {b}"',
    '"{a}/walk_@.{b}"',
    '"{a}/enemy@/walk.{b}"',
    '"sprites{who} has @ lives."',
    '"s{a} drop the key @.{b}"',
    'say(name .. " took the gold @. Score: " .. n)',
    'say("@ coins. " .. name .. " leaves." .. mood)',
]:
    for script in ["story.txt", "sprites/story.txt"]:
        check(form, LINES, [], limit, script)
os.remove("game/sprites/story.txt")
for form in ["**/enemy@/*.png", "{top}/enemy@/run_%d.{kind}", "sprites/*y@/run_*", "**y@/**"]:
    check(form, ENEMIES, FRAMES, limit)
