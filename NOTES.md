# Notes

## Open questions
- **Does a variable name that could match a forbidden file stop the export?** The spec includes what a reference could match "unless it is forbidden", and also stops at a forbidden file. We stop: `levels/{next}.lvl` may really load that level, and leaving it out quietly would ship a demo that breaks there.
- **What does a reference look like?** The spec gives no file format. So any word or quoted string that names a file counts, in any text file, even in a comment.
- **Should a reference that matches nothing stop the export?** It only warns, since a word can look like a file's name without being one.

## Rules that always hold
1. Everything that our starting levels could load is in the demo, whatever a name's variable part turns out to be.
2. No forbidden file is ever shipped, under any name. Reaching one stops the export.
3. Nothing else is in the demo: files that only refer to each other stay behind.
4. A chain that we're shown is real, begins at a starting level, and is as short as any.
5. The demo's folder appears whole or not at all, with nothing left over from an earlier export.
6. Our own assets are never changed.
