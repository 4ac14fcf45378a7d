# Notes

## Open questions about the spec
1. **What do reports and mappings look like?** The spec gives no formats. Frames are Java's, and a
   mapping is the mapping.txt that R8 or ProGuard writes. A report stands between two marker lines
   and has a `Build:` line, which the backend can add if the app doesn't.
2. **What may a neighboring frame rule out?** Only what the mapping shows to be impossible, since
   a likely guess would sometimes hide the true name. R8's file says little about who calls whom,
   so a build can add lists of calls to it. Without them, few frames are narrowed.
3. **Should an exception's short name be restored in the text?** Its line isn't a frame, and the
   spec says that such text passes through unchanged. So it stays, and the readable name is given
   beside the text.

## Rules that must always hold
1. A report is only ever decoded with its own build's mapping.
2. When several names remain possible, all of them are shown.
3. Text that isn't a recognized frame comes out unchanged and in order.
4. A pause loses nothing, repeats nothing and lets nothing overtake the waiting report.
5. What comes out doesn't depend on how the stream was cut into chunks.
6. The same crash gets the same key in every build, whatever its short names and line numbers.
7. No report and no mapping, however damaged, crashes the backend.
