# aboard

aboard makes a demo of a game without shipping its unfinished parts. You name the levels that the demo starts from, and those that it must never hold. aboard follows the names in your text files from there, copies just the assets that it reaches into a clean folder, and can say why each file is aboard. It runs on Linux.

Read on for [an example](#a-first-export), [the commands](#commands), [the plan](#the-plan), [references](#references), [the limits](#limits), and [what's proved](#whats-proved-and-whats-tested).

## A first export

Run these commands from the top of this project. The first one builds the program.

    stet release -o out/aboard

The folder example/assets holds a tiny game with two worlds. Its first level, levels/world1/meadow.lvl, has two *references*, which are words or quoted strings that name other files:

    player sprites/hero.sprite
    exit cliffs.lvl

A *plan* names the starting levels and the forbidden ones. This is example/demo.plan:

    # The demo has the first world.
    start levels/world1/meadow.lvl
    forbid levels/world2

A file is *reached* if a chain of references leads to it from a start. `export` copies each such file into a new folder:

    $ out/aboard export example/demo.plan example/assets out/demo
    Exported 6 files, and left 2 behind.

`why` shows the chain that brought a file in. Here the last name has a variable part, for a frame's number:

    $ out/aboard why example/demo.plan example/assets sprites/hero_02.pbm
    sprites/hero_02.pbm is reached:
      start at levels/world1/meadow.lvl
      levels/world1/meadow.lvl:1: "sprites/hero.sprite" -> sprites/hero.sprite
      sprites/hero.sprite:1: "hero_%02d.pbm" -> sprites/hero_02.pbm

The second world's levels refer to each other, but nothing in the first world refers to them, so they stay behind:

    $ out/aboard list example/demo.plan example/assets --left-behind
    levels/world2/lair.lvl
    levels/world2/lava.lvl

## Commands

- `aboard export PLAN ASSETS OUT` copies what's reached into OUT, which has to be a new or empty folder. With `--replace` it swaps out an existing one, and **deletes all that it held**. If a forbidden file is reached, and isn't swapped, it writes nothing and shows a shortest chain to that file. OUT can't be inside the assets, be spelled through a link in them, or hold them or the plan.
- `aboard list PLAN ASSETS` is a dry run, which prints what would be copied. With `--left-behind` it prints the other files instead.
- `aboard why PLAN ASSETS FILE...` explains each FILE or, if you give none, every file that's reached. If something that's reached can't be read, it says of a file that stays behind that no start leads to it, "unless through a file that can't be read".

The exit code of `export` and `list` is 1 if a name that's reached would hold a forbidden or unreadable file, or if a `forbid` line covers a link that leaves the assets. That of `why` is 1 only if a file stays behind. It's 2 for a mistake in the command or the plan, or a failed copy.

## The plan

A `start` or `forbid` line takes a file, a folder or a pattern, below the assets folder. A pattern is a name with [variable parts](#references), such as `levels/*.lvl`. A line that matches nothing is refused, since a misspelled `forbid` would protect nothing. A plan may also shut doors and swap in stand-ins.

### Shut doors

A door leads from a text file to a file that a reference in it could match. If the demo never goes through one, the plan can say so, and the assets needn't be edited:

    shut levels/w1/8.lvl -> levels/w2

`shut FROM -> TO` shuts each door from a file that FROM covers to one that TO covers. Each side is a file, a folder or a pattern, and has to cover something that can be seen.

- Only open doors are followed. A reference still brings in its other matches. A file still ships if it's a start or any open door leads to it, and still stops the export if it's also forbidden.
- Unlike `forbid`, a side covers only the names that it matches, and not a linked file's other names. A door to a place that can't be read is shut only if TO covers that place's own name.
- If a line shuts no door of a reached file, `export` and `list` warn and go on.

A shut door from a reached file to one that stays behind is a **dead end**, where the demo could ask for a missing file. `export` counts them, as in `The demo has 1 dead end.`, and `list --dead-ends` prints them in place of the files. That can't be used with `--left-behind`.

    levels/w1/8.lvl:2: "levels/w2/1.lvl" -> levels/w2/1.lvl

If only shut doors keep a file out, `why` shows a shortest way through them:

    art/lava.png stays behind: no start leads to it
    With every door open, it would be reached:
      start at levels/w1/8.lvl
      levels/w1/8.lvl:2: "levels/w2/1.lvl" -> levels/w2/1.lvl (shut by line 3)
      levels/w2/1.lvl:1: "art/lava.png" -> art/lava.png

### Stand-ins

The demo can have its own title picture, or a thank-you level in the place of a forbidden one:

    swap ui/title.png <- demo/title.png

`swap NAME <- FILE` makes the demo hold a copy of FILE, the stand-in, at NAME. Each side names exactly one file, never a folder or a pattern, and a NAME can only have one line. The plan is refused if the two sides are the same file, by spelling, link or hard link, even if NAME isn't reached. A separate file with equal bytes is fine.

- A swap doesn't bring NAME in. If NAME isn't reached, `export` and `list` warn and go on.
- The copy has FILE's own bytes, even if another line swaps FILE. Its permissions are copied as any file's are, so 444 becomes 644. One stand-in may serve several names. Only NAME is swapped, and not a linked file's other names.
- **The stand-in's references are followed as if it were at NAME,** since that's where the game will find it. So a relative name in it is read from NAME's folder, and its doors are shut by a FROM that covers NAME. The real file's references aren't followed.
- NAME may be forbidden, since the real file isn't copied. But if NAME is reached, a stand-in that's forbidden or can't be read stops the export.
- A reached NAME counts as exported. FILE ships under its own name only if it's reached, and otherwise counts as left behind.

`list` prints `ui/title.png <- demo/title.png`, and `why` prints:

    ui/title.png is reached, and swapped for demo/title.png:
      start at menu.txt
      menu.txt:1: "ui/title.png" -> ui/title.png

If the stand-in stops the export, a line after the chain says why, as in `But the stand-in demo/title.png is forbidden.`

### Links and locked folders

Links that stay inside the assets are followed, and a file that's forbidden under one name is forbidden under all. An *unseen place* is a locked folder, or a link that isn't followed. **A `forbid` line can only be checked against names that can be seen,** so it never passes over such a place in silence:

- If it covers a link that leaves the assets, even one that comes back as `secret -> ../game/w3` does, `export` and `list` stop, whether or not anything reaches the link. Remove the link, or make it stay inside. `why` still answers.
- Wherever else it covers, or could match inside, an unseen place, they warn and go on.
- A line that covers nothing that can be seen, such as `forbid locked/boss.lvl`, is refused, as a misspelled one is.

The stop and the warning name the line and the place:

    line 3 of the plan: "secret" can't be checked, as secret is a link that leaves the assets
    line 4 of the plan: warning: "w3" can't be checked at w3 (game/w3: access is denied)

## References

In any text file (JSON, XML, Lua or a format of your own), a word or a quoted string that names a file is a reference. Quote names that have spaces or punctuation. A name is tried both from the top of the assets and from its own file's folder.

| A variable part | Stands for |
|-|-|
| `%d`, `%03d` | a whole number |
| `{frame}`, `{{frame}}`, `${frame}`, `#{frame}`, `$frame`, `%s`, `*` | any text without a slash |
| the `n` in `"run_" .. n .. ".png"` or `"run_" + n + ".png"`, on one line | the same |
| `**` | any text, across folders |

If a name begins with a variable part for any text without a slash, and then a slash, it's also read with `.` in that variable's place. So `"{root}/art/run_%d.png"` finds art/run_1.png, and `"{world}/boss.lvl"` also brings in a boss.lvl at the top or beside its own file. This doesn't apply to `%d`, to `w{n}/boss.lvl`, to plan lines or to names that are given to `why`.

A name such as `$Hero.png` is both a file's name and a pattern, in a level or in the plan. So it brings in that file, and every other .png in its folder too.

A string may hold several names, as `"sky.png, ../../art/hills.png"` does, and then each of its words counts, in any order. There are two exceptions:

- **A string that's a file's name stays whole.** `"mini boss.lvl"` brings in just that file, and not boss.lvl.
- **If a string matches a file only as a pattern,** it brings in its matches, and whatever is named by a word in it that has no variable part. So `"art/big {n}.png"` brings in just its matches, but `"{verb} boss.lvl"` reaches boss.lvl as well as `mini boss.lvl`.

Neither applies to a string that could only match inside an unseen place. The text between a variable part's braces isn't a word of such a pattern, unless it has quotes.

A word ends at a blank, a straight quote, a bracket, one of `,;:=|#?!`, or a `\n`, `\r` or `\t`.

In a file that's reached through a link to a folder, `..` climbs from the link, and not from the folder's real place. With `w1/shared -> ../art`, the `../sfx/jump.wav` in w1/shared/hero.sprite means w1/sfx/jump.wav, as it will in the demo, where the link is a plain folder.

### Joined names

A join is followed if it's made with `..` or `+` on one line, even in a script that's held in a JSON or XML value. Each variable part, at the start, middle or end, can be arithmetic: names, numbers, calls and bracketed terms with `+`, `-`, `*`, `/`, `//`, `%` or `^` between them, with or without spaces. So `"run_" .. floor(t) % 2 .. ".png"` is read as `"run_{}.png"`, and a chain shows it that way. A comma, a semicolon, a closing bracket or the next statement ends the name.

Whatever follows a joined name, it brings in what it does when written out. So `world .. "/1.lvl#start"` reaches w2/1.lvl, as `"{world}/1.lvl#start"` does, and `"run_" .. n .. ".png\n"` reaches run_1.png.

A joined name whose only fixed text is a dot and an extension, even a plain `name .. ".png"` or the one in `name .. ".png is missing"`, gets a warning if it matches anything, once for each file that holds it. What it matches is still shipped. A name that's written out, such as `"*.png"` or `"{name}.png"`, gets none.

    hero/h.cpp:1: warning: "{}.png" is known only by its extension

## Limits

If a reference is missed, its file stays behind, and doesn't stop the export even if it's forbidden. To bring such a file in, add a `start` line, or a comment such as `# sounds/ui/**` in the file that needs it.

### Names that are missed

- Binary files are copied but not searched. Nor is text in UTF-32, text in UTF-16 with no byte-order mark, or text with a zero byte amid its first lines.
- No folder or extension is guessed.
- A name is missed if other text runs into it, as in `“sky.png”`, `<!--sky.png-->`, `{b}Go{/b}sky.png` or `sky.png\\n`.
- A name with a space is missed unless it's the whole string, so `"my sky.png#top"` doesn't find it.
- A name with a variable part brings in nothing if its fixed text has no dot or slash, as in `"run_" .. n .. EXT`.
- Some ways to write a variable part aren't read, such as `%(n)d`, `%0*d` and braces inside braces.
- A `\t` beside a plus or before a blank is taken for a tab, so `c++\title.png` is missed.

### Joins that aren't followed

A join isn't followed if:

- it's split over two lines or two statements
- it's made another way, such as by PHP's `.` or by `concat(a, b)`
- it has another spaced operator outside brackets, as in `n << 1`, `n or 0`, `await f()` or `"%02d" % n`. Brackets around that part mend it.
- its first piece is in brackets or a call, or has a method, as in `string("run_") + n + ".png"` or `"run_{}".format(n) + ".png"`, which are read as `"{}.png"`
- a later piece has a method, as in `"art/" + "_".join(parts) + ".png"`
- a piece has C++'s suffix, as in `"art/run_"s + std::to_string(n) + ".png"`
- it begins with a variable inside another name's call or brackets, as in `"art/" .. lower(name .. ".png")`, which is read as just `"art/{}"`
- it begins with a variable after other text, as in `"show " .. name .. ".png"`
- it's held in JSON, and has just a `\t` between a piece and its `..`

The pieces are then read as names of their own, which **can ship too much or too little**. If `"run_" .. n` is on one line and `.. ".png"` on the next, the second is read as `"{}.png"`. That brings in every .png at the top and beside the script. Pieces such as `"worlds/w"` and `"/sky.png"` may match nothing, and then get a warning at most. So keep a join on one line, or name what it misses in a comment, such as `-- worlds/w*/sky.png`.

### Files that can ship by surprise

- Markdown such as `**1.**` is a pattern, so a help file can ship a world that isn't forbidden.
- Braces in the plan are a variable part and not a list, so `start w1/{1,2}.lvl` also takes w1/wip.lvl.
- A separate copy of a forbidden file isn't forbidden.
- If a `forbid` line only covers a file by a link or a hard link in an unseen place, the file can still ship under another name, after a warning.

### OUT and the copy

- The folders on the way to OUT aren't read, so **a folder that the assets link to isn't protected when it's named directly,** or by a link that's outside the assets. With `game/music -> ../music`, an OUT of game/music/w1 is refused, and game/../demo is fine. But music/w1 isn't refused, and neither is short/w1 with your own link `short -> game/music`. So `--replace` could delete that music.
- If the old demo has a read-only folder, `--replace` silently leaves that folder in .partial-tree-of-OUT, beside the new demo. **Even its forbidden files stay there,** so delete it by hand.
- An edit during an export isn't noticed if it keeps the file's size, time and inode.

## What's proved, and what's tested

The proofs are about choosing files, once the plan, the assets and their references have been read. **That reading is only tested, so it isn't proved that the demo has all that the game needs.** The [limits](#limits) above give the known cases.

Every rule below relies on some of these jobs, which are only tested:

- The plan's lines are split up, and each folder or pattern is turned into the names that it covers. It's proved only that a `start`, `forbid` or `shut` line covers a file whose name it spells exactly.
- The assets are listed, links are followed, and what can't be read or leaves the assets is noticed.
- The references in a file, or in its stand-in, are found, along with the paths and patterns that each could mean.
- Each command puts these parts together, and prints its lists, chains, counts and warnings.

### Proved

**Names**
- A pattern matches exactly the names that its variable parts could spell. Looking it up finds just those files, and the unseen places where another could be.
- Of the variable parts, only `**` crosses folders. But a plan line that matches a folder covers all that's inside, so `start levels/*` takes in levels/w2/1.lvl too.
- A name with no `*`, `{`, `$` or `%` has no variable part, unless it's joined to one.

**The plan**
- The search starts from just the files that the `start` lines cover, and the unseen places where another could be. A `start` line with neither is refused.
- A `forbid` line, or a side of a `shut` line, is refused if it covers nothing that can be seen.
- A file is forbidden just when a `forbid` line covers its own path, or a link or hard link to it that can be seen. Each unseen place where such a line can't be checked is found.
- A door is shut just when a `shut` line's FROM covers the name that it leads from, and that line's TO covers the name that it leads to. A line is found to shut no door just when it shuts none of a reached file's.
- Each side of a `swap` line is one file, and never a folder or a pattern. The line is refused just if a side names no file, if both sides are the same file, or if its NAME is already swapped. Working out `.`, `..` and backslashes in a side is only tested.

**What's reached**
- A file is reached just when a chain of open doors leads to it from a start. So files that only refer to each other stay behind.
- The chain that's found for a file is real and open, and no open one is shorter.
- Whatever a reached file's references could match is either reached, or one of that file's dead ends. Each dead end is a real door that's shut, to a file that stays behind. That it's shown with its earliest line is only tested.

**The export**
- Whatever is shut or swapped, no forbidden file is copied, even as a stand-in.
- Nothing is written if a reached name would hold a forbidden file, if something that's reached can't be read, or if a `forbid` line covers a link that leaves the assets. Nothing else that the search finds stops an export.
- An export that succeeds has copied exactly the names that were reached: a swapped one from its own line's stand-in, which is never the real file or a link to it, and every other from its own file. That a copy has the right bytes and permissions is only tested.
- Only `export` writes, and only by saving one folder at OUT. It first checks that OUT isn't inside the assets or spelled through a link in them, and doesn't hold them or the plan. It only asks to replace OUT with `--replace`. Stet's library compares the paths and saves the folder. That the check finds each such link, that the assets are untouched, and that the demo appears whole or not at all despite kills, power cuts, failing disks and a second export, are only tested.

### Checked on every run

If a file that's to be copied has changed its size, time or inode since it was listed, the export fails.

### How the rest is tested

Every short name and plan line is compared with a simple model of a small game. So are whole runs, on generated games with relative names, `**`, and plans of several files, folders, patterns, shut doors and swaps, down to each line of each chain and each dead end. Long scripts of dialogue and of names with variable parts are timed in a game of 40,000 files. Joined names are tried with generated arithmetic, quotes and neighbors, alone and inside JSON and XML. Links are tried on a real disk, spelled in each way, and so is each short spelling of OUT, but locked folders only on a simulated one.

Each module's tests are beside it in src/. Those that run the whole program on a simulated machine are in src/main.tests and, by subject, in src/scenes/. The scripts in test/ run the built program on a real disk. `stet prove --thorough` checks the proofs, and `stet test --thorough --scripts` runs every test.
