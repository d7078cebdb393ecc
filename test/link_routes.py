#!/usr/bin/env python3
"""Tries each way to spell a link's target, from each depth, and through another link."""
import itertools
import os

from helpers import run, write

HERE = os.getcwd()

# Each route ends at game/w3 if the system follows it. UP climbs from the link to the game's top.
STAYING = ["UPw3", "UP./art/..//w3/", f"{HERE}/game/w3", f"/{HERE}/./game/art/../w3", "UPtop/w3"]
LEAVING = [
    "UP../game/w3",
    "UPart/../../game/w3",
    "UPtop/../game/w3",
    "UP../games/w3",
    f"{HERE}/game/../game/w3",
    f"{HERE}/games/w3",
    f"{HERE}/outside/game/w3",
]
FOLDERS = ["", "w4/", "w4/deep/"]


def list_by(plan, assets):
    write("plan", plan)
    return run("list", "plan", assets)


def check(link, level, leaves, assets="game"):
    """The link is what's listed, and the level is w3/boss.lvl as it's named through that."""
    assert os.path.samefile(f"game/{level}", "game/w3/boss.lvl")
    assert list_by("start w3", assets) == (0, "w3/boss.lvl\n", "")

    code, listed, problems = list_by(f"start {level}", assets)
    if leaves:
        assert code == 1 and problems.startswith(f"{link} is reached, but can't be read"), problems
    else:
        assert (code, listed, problems) == (0, f"{level}\n", "")

    # However the link is forbidden, the level doesn't ship under its own name.
    for spelling in {link, link.split("/")[0], "**/l*k"}:
        code, listed, problems = list_by(f"start w3\nforbid {spelling}", assets)
        stop = f'line 2 of the plan: "{spelling}" can\'t be checked, as {link} is a link that leaves'
        assert (code, listed) == (1, "")
        assert (stop if leaves else "w3/boss.lvl is forbidden as ") in problems, problems

    # A line that could only match inside it gets a warning.
    code, listed, problems = list_by("start w3\nforbid **/sky.png", assets)
    assert (code, listed) == (0, "w3/boss.lvl\n")
    assert (f'warning: "**/sky.png" can\'t be checked at {link} (' in problems) == leaves, problems


for name in ["w3/boss.lvl", "art/sky.png", "w4/deep/1.lvl"]:
    write(f"game/{name}", "x")
os.makedirs("outside")
os.symlink("../game", "outside/game")
os.symlink("game", "games")
os.symlink(f"{HERE}/game", "game/top")

for route, folder, is_file, is_indirect in itertools.product(
    STAYING + LEAVING, FOLDERS, [False, True], [False, True]
):
    up = "../" * folder.count("/")
    link = f"{folder}link"
    os.symlink(route.replace("UP", "../"), "game/art/hop")
    target = f"{up}art/hop" if is_indirect else route.replace("UP", up)
    os.symlink(target + "/boss.lvl" * is_file, f"game/{link}")
    print(f"{link} -> {os.readlink(f'game/{link}')}, by {route}")
    check(link, link if is_file else f"{link}/boss.lvl", route in LEAVING)
    os.remove(f"game/{link}")
    os.remove("game/art/hop")

# An absolute link may also name the assets as the command line does, through a link.
os.remove("game/top")
for assets in ["games", "./games/", f"{HERE}/games", "outside/game"]:
    os.symlink(os.path.join(HERE, assets, "w3"), "game/link")
    print(f"link -> {os.readlink('game/link')}, in {assets}")
    check("link", "link/boss.lvl", False, assets)
    os.remove("game/link")

# A folder elsewhere that has the same name isn't taken for the assets.
os.symlink(f"{HERE}/outside/game/w3", "game/link")
for assets in ["./game", "game/", f"{HERE}/game"]:
    check("link", "link/boss.lvl", True, assets)

# Nor is it when only the runtime can tell them apart.
os.remove("game/link")
os.symlink(f"{HERE}/elsewhere/games/w3", "game/link")
code, _, problems = list_by("start w3\nforbid link", "games")
assert code == 1 and "as link is a link that leaves the assets" in problems, problems
