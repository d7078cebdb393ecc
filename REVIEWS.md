# Reviews

Bugs 1, 2, 3, 6 and 7 below are mended, as is the last row of bug 4, and README.md now allows for bug 5. So are two of the gaps: a stand-in that's a link to NAME, and an OUT that's spelled through a link in the assets. The rest still stand.

## 2027-01-08, at 6491369

Tried on the built program, with nothing found but what's below:
- some 220 hand-written ways to spell or join a name, 20,000 lines of mixed statements (plain, and inside JSON and XML), and 3 million random lines, which caused no panic
- swaps with links, forbidden files and 14 permission modes; odd file names; a plan from a pipe
- an OUT that's a link, a file or inside the assets; a level that's edited during an export
- a 58 MB text file, base64 and base85 data, and games of 40,000 and 100,000 files

Locked folders weren't tried, since the review ran as root.

### Bugs, worst first

**1. A string that ends in a `../../` name hides the names before it, with no warning.** The assets are levels/w1/1.lvl, levels/w1/sky.png and art/hills.png. The plan is `start levels/w1/1.lvl`, and that level is:

    layers="sky.png, ../../art/hills.png"

- Right: all three files ship, since any word that names a file counts (NOTES.md, rule 9). They do if the two names change places.
- Seen: `Exported 2 files, and left 1 behind.`, exit 0 and no warning. sky.png is missing, and `why` says that no start leads to it.
- It also hides a forbidden file. Add levels/w1/secret.lvl and forbid it, and make the level `on_enter="goto secret.lvl; show ../../art/hills.png"`. The export should stop, but succeeds with no warning.

**2. A join that begins with a variable is lost if other text follows the name.** The assets are w1/1.lvl and w2/1.lvl. The plan is `start w1/1.lvl` and `forbid w2`, and w1/1.lvl is:

    goto(world .. "/1.lvl#start")

- Right: the export stops, with a chain to w2/1.lvl (rule 8). It does for `world .. "/1.lvl"`, `"{world}/1.lvl#start"` and `"w" .. n .. "/1.lvl#start"`. README.md excepts a variable *after* other text, but not this.
- Seen: `Exported 1 file`, exit 0 and no warning.
- Likewise `root + "/art/run_" + n + ".png?v=" + v` ships no frames, though that one warns about its pieces.

**3. Names that begin with a variable take minutes in a large game.** The assets have sprites/enemy0 to sprites/enemy4999, each with run_0.png to run_19.png. The start is a script with one line for each folder:

    load(root .. "/sprites/enemy17/run_" .. n .. ".png")

- Right: seconds. Without `root .. "/`, the same 100,001 files are listed in 1.3 s.
- Seen: `list` takes 191 s. With 2,000 folders it takes 26 s, against 0.5 s.

**4. Some one-line joins that README.md doesn't except ship none of their files.** Each of these gives a warning, and exit 0. The assets have art/run_1.png, which each should bring in, and none does:

| The line | Also seen |
|-|-|
| `"art/" + "_".join(parts) + ".png"` | every .png beside the script ships |
| `"art/run_" + "%d".format(n) + ".png"` | the same |
| `"art/run_"s + std::to_string(n) + ".png"` | the same |
| `"art/run_" .. n .. ".png\n"` | `"art/run_%d.png\n"` works |

README.md says that a variable part can be a call, and excepts a method only on the *first* piece. NOTES.md says that a word is tried in parts if it has `\n`.

**5. A swapped name doesn't get its stand-in's permissions.** With umask 022, `swap art/hills.png <- demo/h.png`, and demo/h.png at mode 444:

- Right: the copy is 444. The ticket and README.md say that it has "FILE's own bytes and permissions", and the umask only takes permissions away.
- Seen: it's 644. Likewise 400 becomes 600, 555 becomes 755, and 744 becomes 755. NOTES.md promises less than the ticket does, so the owner may prefer to change the words.

### For the owner to decide

These follow README.md or NOTES.md, but could hurt. Each was tried, and gives exit 0 with no warning unless it says otherwise.

- **The real file can still ship after a swap.** If the stand-in is a link to NAME, the demo holds the real bytes at NAME, against the ticket's "never the real file's". And with the link `levels/w1/art -> ../../art`, a level there that says `art/hills.png` ships the stand-in at art/hills.png, and the real picture at levels/w1/art/hills.png. Forbidding the real file guards against both. Should they warn?
- **A stand-in can bring in an unfinished world's files.** With `swap levels/w2/1.lvl <- demo/t.lvl`, the `bg.png` in demo/t.lvl ships levels/w2/bg.png, and not demo/bg.png, unless levels/w2 is forbidden.
- **`why` doesn't say that a stand-in's bytes are aboard.** In that game it says `demo/t.lvl stays behind: no start leads to it`.
- **A `*` in the plan takes in whole folders.** `start levels/*` also ships levels/w2/wip.lvl, though rule 10 says that only `**` crosses folders.
- **A name whose fixed text has no dot or slash brings in nothing.** `"run_" .. n .. EXT` leaves run_1.png behind. Only NOTES.md says so.
- **A variable never holds a slash.** `"art/" .. name .. ".png"` leaves art/en/bat.png behind, and doesn't warn if it matches anything else.
- **A level in UTF-16 with no byte-order mark isn't searched,** so all that it needs stays behind.
- **A `forbid` pattern can miss a file behind a link that leaves the assets.** With `levels/w3 -> ../../game/w3` and `forbid levels/*/boss.lvl`, a reference to w3/boss.lvl ships it, after a warning.
- **`--replace` empties any folder,** even one that no export made. It deleted a .git there.
- **An edit during an export goes unnoticed if it keeps the file's size and time.** The new text ships without what it refers to.

## 2027-01-08, a second review, at d5d7976

The code is the same as above, so those bugs still stand. Tried on the built program, with nothing found but what's below:
- locked folders on a real disk, at modes 000, 400 and 100, each with links, shut doors and `forbid` lines. Root obeys permissions under `setpriv --bounding-set=-dac_override,-dac_read_search,-fowner`.
- four exports at once, a kill and a retry, a write that fails, few file handles, and a demo used as the assets
- some 25 spellings of PLAN, ASSETS and OUT, and 38 odd names and targets of links
- some 250 names in markup, escapes and placeholders; dialogue, tile maps, and pictures that pass for text
- plans of 10,000 lines, and 2 million names through links (15 s and 400 MB)

### Bugs, worst first

**6. A string that begins in an unseen place behind a shut door hides its other names, with no warning.** The assets are 1.lvl, art/sky.png and the link `music -> ../music`, which leaves them. The plan is `start 1.lvl` and `shut 1.lvl -> music`, and 1.lvl is:

    preload="music/a.ogg, art/sky.png"

- Right: art/sky.png ships, since a word names it and that door is open (rules 1 and 9). It does if music is a plain folder, or if the two names change places.
- Seen: exit 0, no warning, and no art/sky.png in the demo. `why` says that no start leads to it. The one dead end leads to music, so rule 16 fails too.
- It's the same if music is a locked folder, and for `"music/a.ogg\nart/sky.png"`.
- It also hides a forbidden file. With `forbid w2` and `preload="music/a.ogg, w2/1.lvl"`, the export should stop, but succeeds.
- So does a string that matches as a pattern, with no shut door. With `forbid boss.lvl`, `run("{verb} boss.lvl")` doesn't stop the export if the assets also have `mini boss.lvl`.

**7. Dialogue that names no file takes minutes.** The assets have sprites/enemy0 to sprites/enemy1999, each with run_0.png to run_19.png. The start is a 600 KB story.txt, with 15,000 numbered lines such as:

    "{i}This is line 17 of the story.{/i}"

- Right: seconds. Without the two tags, `list` takes 0.3 s.
- Seen: `list` takes 195 s, and prints just story.txt.
- `"{name} took the gold. Score: {n}"` and `"*He sighs.*"` are as slow: about a minute for 10,000 different lines of either kind, and 20,000 files. Unlike those of bug 3, these lines aren't paths, so try both after a cure.

**8. `--replace` can leave part of the old demo in a hidden folder, and doesn't say so.** Export with `start w1` and `start w2`, and then `chmod 555 demo/w2`. Change the plan to `start w1` and `forbid w2`, and export with `--replace`, as a user who has to obey permissions.

- Right: the old files are deleted, or the export says that they couldn't be. README.md says that it "deletes all that it held", and rule 5 that nothing is left over.
- Seen: exit 0 and no warning. The new demo is right, but the forbidden level is now beside it, in .partial-tree-of-demo/.partial-tree-*/w2/1.lvl. Later exports leave it there, also with no warning.

**9. The runtime's advice about package.stet shows in more cases than the one that NOTES.md gives.** With the link `build/assets -> ../assets`, run `export plan build/assets build --replace`.

- Right: a refusal in the program's own words, such as "OUT can't be inside the assets, or hold them or the plan".
- Seen: `Limits: denied a read of "build/assets"`, advice to write `may read anything`, and then `access is denied`. The exit code is 2, and nothing is harmed. An OUT of `out/../demo` gets a `Limits:` line too, if there's no folder out.

### For the owner to decide

These follow README.md or NOTES.md, or aren't ruled out, but could hurt. Each was tried, and gives exit 0 with no warning unless it says otherwise.

- **`--replace` can delete files that the game reaches through a link.** With `assets/music -> ../music`, an OUT of `assets/music/w1` isn't refused as being inside the assets, and the music in it is deleted. Does rule 6 cover that?
- **Bold text can ship an unfinished world.** `**1.** Press A to jump` in a help file is a pattern, and ships w2/1.lvl and w2/art/boss_1.png unless they're forbidden.
- **Braces in the plan aren't a list.** `start w1/{1,2}.lvl` also ships w1/wip.lvl.
- **A copy of a forbidden file isn't forbidden.** With an old copy of the game in old/, `forbid w2` and a shut door to w2, `**/*.lvl` still ships old/w2/1.lvl.
- **Some names are missed because of what's next to them:** `“art/sky.png”` in curly quotes, `{b}Go{/b}art/sky.png{w}`, and `Look\\nw2/1.lvl\\nnow` in a script that's held in JSON. `<!--art/sky.png-->` and `"art/my sky.png#top"` are missed too, but warn.
- **A level in UTF-32, or with a zero byte amid its first lines, brings in nothing.**
- **A plain word can stop the export.** With the link `w1/root -> ..`, the tag `<root>` in w1/1.lvl gives exit 1, as that link "leads back to a folder above it". A word that names any other folder that can be seen brings in nothing.
