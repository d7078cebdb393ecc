# Notes

## Open questions
- **May the program read the folders on the way to OUT?** We say no, by rule 18. So with `game/music -> ../music` and your own link `short -> game/music`, an OUT of short/w1 counts as naming that folder directly, and isn't refused. Wider access would close that gap, and end the runtime's advice that's described below.
- **Should more kinds of text end a word?** Curly quotes, `-->`, a tag in braces and `\\n` still hide a name that they touch, and text after a name with a space hides that. README.md gives these as limits of rule 9.

## Rules that always hold
1. Every file that a chain of open doors leads to from our starting levels is in the demo, whatever a name's variable part turns out to be. A door leads from a text file to each file that a reference in it could match, and is open unless a `shut` line shuts it. A swapped name has its stand-in's references, and not the real file's.
2. No file that's forbidden under a name that can be seen is shipped, under any name. Reaching one stops the export, unless that name is swapped, and so does reaching a name that it stands in for. Where a `forbid` line can't be checked, we're stopped or warned: stopped if it covers a link that leaves the assets, and warned wherever else it covers, or could match inside, a place that can't be seen into. After a warning, a file may ship that's forbidden only by a name in that place.
3. Nothing else is in the demo: files that only refer to each other, or that only shut doors lead to, stay behind.
4. A chain that we're shown is real, begins at a starting level, goes through open doors, and is as short as any that does. The one that `why` shows "with every door open" is as short as any at all, and has each shut door marked.
5. The demo's folder appears whole or not at all, with nothing left over from an earlier export.
6. Our own assets are never changed. An OUT that's inside them, or is spelled through a link in them, is never written.
7. A joined name brings in the same files whether its variable part is a plain word or arithmetic, however that's spaced, and whatever follows the name in its string. This yields to rule 12.
8. A variable name that could match a forbidden file through an open door stops the export, unless that name is swapped.
9. Any word or quoted string that names a file counts, in any text file, even in a comment. What else is in a string or follows a name never hides a file that it names, apart from the limits that README.md gives.
10. Only `**` crosses folders.
11. A name that matches nothing only warns.
12. Text that could be either arithmetic or a reference counts as a reference. So the `2` in `frame % 2` brings in a file that's named just `2`. A pattern also counts if it follows `//` or `--` at the end of a name, or is added to a whole name, as in `"sky.png" + run_%d.png`.
13. A name such as `$Hero.png` is both a file's name and a pattern, except in a `swap` line, which has no patterns.
14. `..` climbs from a link, and not from its folder's real place.
15. No `shut` or `swap` line lets a forbidden file ship, in the sense of rule 2. So a forbidden, locked folder behind a shut door only warns.
16. Every file that a reference in the demo could match is either in the demo or listed as a dead end.
17. A `forbid` line that covers nothing that can be seen is refused, even if it names something inside a place that can't be seen into.
18. The working folder isn't read.
19. A swapped name in the demo holds exactly its stand-in's own bytes, and never the real file, without exception. A `swap` line whose sides are the same file is refused.
20. Every other file in the demo is an exact copy of its own.

## Other rules
- A plan line that matches no file is an error, since a misspelled `forbid` would protect nothing. A `forbid` line, and each side of a `shut` line, has to match something that can be seen, so it may name a folder that can't be read, but not just what's inside one. A `#` begins a comment only at the start of a line.
- A `start`, `forbid` or `shut` line is read both as it's written and as a pattern. A name that's given to `why` is only a pattern if no file has it.
- The arrow of a `shut` line needs a space on each side, and further spaces are dropped. `a -> -> b` has two arrows. A file with ` -> ` in its name can be covered by a pattern or by its folder.
- A `shut` line gets no warning if it shuts any door of a reached file, even one to that same file, or to a file that ships anyway. The warning is also printed when the export stops.
- A shut door to a place that can't be read is one dead end, under that place's name, however many files are inside. The count of dead ends has commas from 1,000 up, as that of exported files does.
- The arrow of a `swap` line is read as that of a `shut` line is, so a file with ` <- ` in its name can't be a side. A side is the file that it spells exactly, or else the one that it spells once `.`, `..` and backslashes are worked out. Two spellings of one name count as the same NAME, but a linked file's two names don't.
- A side of a `swap` line can't be a locked folder, something inside one, or a link that isn't followed. NAME may be a file that can't be opened, since it's never read.
- Chains, dead ends and warnings show a stand-in's references under NAME, with the stand-in's line numbers.
- The warning that a line swaps no file is also printed when the export stops. That line's stand-in isn't read, and may be forbidden. `list --left-behind` prints its NAME with no arrow.
- `why` only says "unless through a file that can't be read" if open doors lead to such a file.
- A start that's also forbidden stops the export.
- A stopped export shows a chain for each forbidden file, but only counts those whose chains come straight from another forbidden file. For this, a swapped name is forbidden just when its stand-in is.
- A name with a variable part is only a pattern if its fixed text has a letter or a digit, and a dot or a slash. So `"%s"` and `w*h` bring nothing in.
- A leading variable only stands for `.` if it's the very first thing in the name, and alone before the slash. So that doesn't happen in `res://{world}/boss.lvl`, `//{host}/a.png` or `a .. b .. "/boss.lvl"`.
- `a/**/b` also matches `a/b`, but `a**/b` doesn't match `ab`.
- A word that isn't a file's name is tried again without a leading `--` or the dots at its end, and in parts if it has `\n`, `\r` or `\t`. If it matches a file as a pattern, only the parts with no variable count.
- A string in which `..` takes back several words, as in `"sky.png, ../../art/hills.png"`, is read both as one path and word by word, unless those words are a folder's name. So is one that could only match in a place that can't be seen into. Their words only get warnings if two or more have an extension.
- `"{root}/mini boss.lvl"` matches only as a pattern, even where its variable stands for `.`, so it reaches boss.lvl too.
- Names are case-sensitive. A backslash counts as a slash, a leading `/` or `res://` is dropped, and JSON's `\u` escapes, a backslash before a quote and XML's `&quot;`, `&#233;` and the like are undone. A chain shows a name with those undone.
- A name that matches nothing gets a warning if it has an extension, or begins with a top-level folder, that the assets have. A joined name gets its warning as a whole, unless one of its pieces names a file. One that matches gets none about its pieces.
- For the warning that a joined name is known only by its extension, an extension has no second dot, and a slash counts as fixed text. So `name .. ".old.png"` and `dir .. "/" .. name .. ".png"` don't get it.
- One of a join's strings that's a file's name stays whole, so `"go " .. "mini boss.lvl"` doesn't reach boss.lvl. But `dir .. "mini boss.lvl"` does, since the whole matches only as a pattern.
- In a joined name, `a + b` is one variable part, and `a .. b` is two.
- A file is text if it has no zero in its first 8,000 bytes, has only zeros after its first one, or begins with UTF-16's byte-order mark.
- Links that stay inside the assets are followed, and shipped as plain files and folders. A dangling link counts as missing. An absolute link stays inside if it begins with the assets' real path, or with the one on the command line.
- An OUT that's spelled through a link in the assets is refused even if `..` then leads away again, as in `game/music/../demo`.
- The runtime may print advice about package.stet, as only it may read outside the plan, the assets and OUT. That changes no answer. It does so:
  - if ASSETS is a relative path that's a link or has several folders, as `src/game` does, and an absolute link that leaves the assets has that same path in it, as `/backup/src/game/art` does
  - before refusing an OUT that reaches a link in the assets by an unusual way, such as through another link
  - if a step of OUT is outside the assets, but could be taken for a link in them. That's when it has such a link's name or the assets have a locked folder, and a link or `..` follows. It's also when OUT has the same last steps as such a link, as `/backup/game/music` does.
  - before refusing some OUTs that hold the assets or climb out of a missing folder
- A link in a forbidden folder makes its target forbidden too, as a hard link does.
- The export stops if an open door could lead to something that can't be read: a pipe, a file or folder without permission, a link that leaves the assets or loops, or a path through more than three links to folders.
- Copies follow the umask, and their owner may write to them, but a private file stays private and a program stays executable. Times and empty folders aren't kept.
- Control characters and bytes that aren't UTF-8 are copied exactly in names, but are printed as U+FFFD.
