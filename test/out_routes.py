#!/usr/bin/env python3
"""Tries each short way to spell OUT, and compares what's refused with the system's own answers."""
import os
import shutil

from helpers import run, write

HERE = os.getcwd()
GAME = f"{HERE}/top/game"
REFUSAL = "aboard: OUT can't be inside the assets, or hold them or the plan\n"
FOLDERS = ["game/art", "game/empty", "music/w1", "disk/music/w1"]
LINKS = {
    "game/music": "../music",
    "game/art/songs": f"{HERE}/top/music",
    "game/spare": "empty",
    "game/up": "..",
    "alias": "game",
    "build": "disk",
}


def make_tree():
    shutil.rmtree(f"{HERE}/top", ignore_errors=True)
    for folder in FOLDERS:
        os.makedirs(f"{HERE}/top/{folder}")
    for link, target in LINKS.items():
        os.symlink(target, f"{HERE}/top/{link}")
    for name in ["game/1.lvl", "music/w1/a.ogg"]:
        write(f"{HERE}/top/{name}")


def describe_tree():
    return sorted(
        (f"{folder}/{name}", os.lstat(f"{folder}/{name}").st_ctime_ns)
        for folder, folders, files in os.walk(f"{HERE}/top")
        for name in folders + files
    )


def is_within(path, folder):
    return f"{os.path.realpath(path)}/".startswith(f"{os.path.realpath(folder)}/")


def routes(folder, length):
    """Each path of up to this many steps that stays below top, and may end in a new name."""
    for step in ["demo", "..", *sorted(os.listdir(folder or "."))]:
        path = folder + step
        if os.path.isfile(path) or not is_within(path, f"{HERE}/top"):
            continue
        yield path
        if length > 1 and os.path.isdir(path):
            yield from routes(f"{path}/", length - 1)


def must_refuse(out):
    steps = out.split("/")
    ways = ["/".join(steps[:count]) for count in range(1, len(steps) + 1)]
    return (
        is_within(out, GAME)
        or is_within(GAME, out)
        or any(os.path.islink(way) and is_within(os.path.dirname(way), GAME) for way in ways)
    )


def export(plan, assets, out, *options):
    answer = run("export", f"{HERE}/{plan}", assets, out, *options)
    return answer.code, answer.stderr


write("plan", "start 1.lvl\n")
write("stopping", "start 1.lvl\nforbid 1.lvl\n")
make_tree()
before = describe_tree()

for working, assets, origin, length in [
    ("", "game", "", 4),
    ("", "alias/", "./", 3),
    ("", GAME, "", 3),
    ("", "game", f"{HERE}/top//", 3),
    ("game", ".", "", 3),
    ("game/art", GAME, "", 3),
    ("disk", "../game", "", 3),
]:
    os.chdir(f"{HERE}/top/{working}")
    for number, route in enumerate(routes(origin, length)):
        out = route + "/" * (number % 3 == 0)
        case = f"in top/{working}, {assets} to {out}"
        if must_refuse(out):
            code, problems = export("plan", assets, out, *["--replace"] * (number % 2))
            assert code == 2, (case, code, problems)

            # The runtime may be the first to refuse an OUT that holds the assets.
            assert problems.endswith(REFUSAL) or is_within(GAME, out), (case, problems)
        else:
            # This plan stops the export after OUT has been accepted, so nothing has to be restored.
            code, problems = export("stopping", assets, out, "--replace")
            assert code == 1 and "is forbidden" in problems, (case, code, problems)
    assert describe_tree() == before

# The usual spellings get no advice from the runtime, whether they're refused or written.
for assets in ["game", "./game/", "alias", GAME]:
    os.chdir(HERE)
    make_tree()
    os.chdir("top")
    for out in ["game/music/w1", f"{assets}/music", f"{GAME}/art/songs/w1", "game/spare/../../demo"]:
        assert export("plan", assets, out, "--replace") == (2, REFUSAL), (assets, out)
    for out in ["game/../demo", "build/demo", "disk/music/w1", "music/w1", f"{HERE}/top/music/w2"]:
        assert export("plan", assets, out, "--replace") == (0, ""), (assets, out)
        assert os.listdir(out) == ["1.lvl"]
