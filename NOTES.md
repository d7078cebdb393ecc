# Notes

## Rules that always hold
1. **The demo has all that's reached.** That's every file that a chain of open doors leads to from a start, whatever a name's variable part turns out to be. A swapped name has its stand-in's references, and not the real file's. Every file that a reference in the demo could match is either in the demo or listed as a dead end.
2. **The demo has nothing else.** Files that only refer to each other, or that only shut doors lead to, stay behind.
3. **No forbidden file ships, under any name,** and no `shut` or `swap` line changes that. The export stops if an open door could lead to one at a name that isn't swapped, even by a variable name, or to a name that one stands in for. Only names that can be seen forbid a file, so no `forbid` line goes unchecked in silence. It's refused if it covers nothing that can be seen, it stops the export if it covers a link that leaves the assets, and it gets a warning wherever else it covers, or could match inside, an unseen place.
4. **Every name counts.** Any word or quoted string that names a file is a reference, in any text file, even in a comment. What else is in its string, or follows it, never hides it, apart from the limits that README.md gives. A joined name brings in the same files whether its variable part is a plain word or arithmetic, however that's spaced, except that text which could be either arithmetic or a reference counts as a reference.
5. **Each file in the demo is an exact copy:** of its stand-in's own bytes if its name is swapped, and otherwise of its own. A swapped name never holds the real file, so a `swap` line whose sides are the same file is refused.
6. **A chain is real and shortest.** It begins at a start, goes through open doors, and is as short as any that does. The one that `why` shows "with every door open" is as short as any at all, and has each shut door marked.
7. **The demo's folder appears whole or not at all,** with nothing left in it from an earlier export.
8. **The assets are never changed.** An OUT that's inside them, or is spelled through a link in them, is never written.
9. **The working folder isn't read.**

## Other rules

### The plan
- A `#` begins a comment only at the start of a line.
- A `forbid` line, or a side of a `shut` line, may name a folder that can't be read, but not just what's inside one.
- A start that's also forbidden stops the export.
- The arrow of a `shut` or `swap` line needs a space on each side, and further spaces are dropped. `a -> -> b` has two arrows. So a file with ` -> ` in its name can only be shut by a pattern or by its folder, and one with ` <- ` can't be a side of a swap.
- A side of a `swap` line is the file that it spells exactly, or else the one that it spells once `.`, `..` and backslashes are worked out. Two spellings of one name count as the same NAME, but a linked file's two names don't.
- A side of a `swap` line can't be an unseen place, or something inside one. NAME may be a file that can't be opened, since it's never read.
- If NAME isn't reached, its stand-in isn't read, and may be forbidden.

### References
- A file is text if it has no zero in its first 8,000 bytes, has only zeros after its first one, or begins with UTF-16's byte-order mark.
- Names are case-sensitive. A backslash counts as a slash, a leading `/` or `res://` is dropped, and JSON's `\u` escapes, a backslash before a quote and XML's `&quot;`, `&#233;` and the like are undone. A chain shows a name with those undone.
- A name with a variable part is only a pattern if its fixed text has a letter or a digit. So `"{x}/{y}"` and `*.*` bring nothing in.
- A leading variable only stands for `.` if it's the very first thing in the name, and alone before the slash. So that doesn't happen in `res://{world}/boss.lvl`, `//{host}/a.png` or `a .. b .. "/boss.lvl"`.
- `a/**/b` also matches `a/b`, but `a**/b` doesn't match `ab`.
- A word that isn't a file's name is tried again without a leading `--` or the dots at its end, and in parts if it has `\n`, `\r` or `\t`. If it matches a file as a pattern, only the parts with no variable count.
- A string in which `..` takes back several words, as in `"sky.png, ../../art/hills.png"`, is read both as one path and word by word, unless those words are a folder's name. So is one that could only match in an unseen place.
- `"{root}/mini boss.lvl"` matches only as a pattern, even where its variable stands for `.`, so it reaches boss.lvl too.
- One of a join's strings that's a file's name stays whole, so `"go " .. "mini boss.lvl"` doesn't reach boss.lvl. But `dir .. "mini boss.lvl"` does, since the whole matches only as a pattern.
- In a joined name, `a + b` is one variable part, and `a .. b` is two.
- The `2` in a join's `frame % 2` brings in a file that's named just `2`. A pattern also counts if it follows `//` or `--` at the end of a joined name, or is added to a whole name, as in `"sky.png" + run_%d.png`.

### Warnings and other output
- A name that matches nothing only warns, and only if it has an extension, or begins with a top-level folder, that the assets have. The words of a string that's read both as one path and word by word only get warnings if two or more have an extension.
- A joined name gets that warning as a whole, unless one of its pieces names a file. One that matches gets none about its pieces.
- For the warning that a joined name is known only by its extension, an extension has no second dot, and a slash counts as fixed text. So `name .. ".old.png"` and `dir .. "/" .. name .. ".png"` don't get it.
- A `shut` line gets no warning if it shuts any door of a reached file, even one to that same file, or to a file that ships anyway.
- The warnings that a line shuts no door or swaps no file are also printed when the export stops.
- A stopped export shows a chain for each forbidden file, but only counts those whose chains come straight from another forbidden file. For this, a swapped name is forbidden just when its stand-in is.
- A shut door to an unseen place is one dead end, under that place's name, however many files are inside. The count of dead ends has commas from 1,000 up, as that of exported files does.
- Chains, dead ends and warnings show a stand-in's references under NAME, with the stand-in's line numbers. `list --left-behind` prints a swapped NAME with no arrow.
- A name that's given to `why` is only a pattern if no file has it.
- `why` only says "unless through a file that can't be read" if open doors lead to such a file.
- Control characters and bytes that aren't UTF-8 are copied exactly in names, but are printed as U+FFFD.

### Links, copies and OUT
- A link that's followed is shipped as a plain file or folder, and a dangling one counts as missing. An absolute link stays inside the assets if it begins with their real path, or with the one on the command line.
- A link in a forbidden folder makes its target forbidden too, as a hard link does.
- These count as things that can't be read: a pipe, a file or folder without permission, a link that leaves the assets or loops, and a path through more than three links to folders.
- Copies follow the umask, and their owner may write to them, but a private file stays private and a program stays executable. Times and empty folders aren't kept.
- An OUT that's spelled through a link in the assets is refused even if `..` then leads away again, as in `game/music/../demo`.
- The runtime may print advice about package.stet, as only it may read outside the plan, the assets and OUT. That changes no answer. It does so:
  - if ASSETS is a relative path that's a link or has several folders, as `src/game` does, and an absolute link that leaves the assets has that same path in it, as `/backup/src/game/art` does
  - before refusing an OUT that reaches a link in the assets by an unusual way, such as through another link
  - if a step of OUT is outside the assets, but could be taken for a link in them. That's when it has such a link's name or the assets have a locked folder, and a link or `..` follows. It's also when OUT has the same last steps as such a link, as `/backup/game/music` does.
  - before refusing some OUTs that hold the assets or climb out of a missing folder
