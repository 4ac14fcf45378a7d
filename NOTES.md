# Notes

## Open questions about the spec
None.

## Rules that must always hold
1. No part of a report is ever decoded with any mapping but its own build's.
2. When several names remain possible, all of them are shown. A neighboring frame rules out only what
   the mapping shows to be impossible. No reading is dropped to fit the limit on cost.
3. Text that isn't a recognized frame comes out unchanged and in order. That includes an exception's
   line, whose readable name is given beside the text.
4. What comes out doesn't depend on how the stream was cut into chunks, or on its pauses. A pause loses
   nothing, repeats nothing and lets nothing overtake the waiting report.
5. No report changes or loses another. A whole report comes out with the same text, status, exception
   and key, whatever came before it and wherever that was cut off. One that's too large comes out whole
   and unchanged. The exception is `ErrOutOfMemory`, which loses all the input that the Restorer held.
   With the default limit on memory, a report of up to 1 MB never causes that, unless its mapping has
   long names made of control characters, or a single name of about a gigabyte.
6. No report and no mapping, however damaged, crashes the backend.
7. A crash that reads the same gets the same key, whatever its build, short names and line numbers.
   But a class that only some builds' mappings list may give two keys, and so may a method that only
   some builds mark as synthesized. README.md gives the other limits of keys and exceptions.
8. Keys are stored, so a whole report's key changes only where the owner asks for that.
9. Apart from `Build:`, nothing below a crash's end changes a restored report's key or exception.
10. An exception is always a class of the mapping, or text with the shape of a class's name.
11. A frame of WebView or Play services comes out unchanged, whatever the mapping lists.
12. Only the app's lines count in a restored capture or hang, and the others come out unchanged and in
    their places. Apart from markers, `Format:`, `Build:` with no prefix and the lines that end dumps,
    those have no effect on the build, other lines, the key or the exception. So a capture's crash has
    the same names, key and exception as when it's uploaded plain, however other writers' lines fall
    among its own, unless they make its builds conflict. All of a capture's frames, its key and its
    exception are the same whether its build was only logged, or was also added below `Format:`.
13. A logged `Build:` is ordinary text in a plain report and in a hang.
14. A hang has no exception, and never shares a key with a report that isn't in the hang format.

## Other rules
Reports
- What stands before a begin marker on its line is the open report's last line, or a line from outside
  any report. It may itself end in either marker.
- A report with no end marker ends at the next report, or with the stream.
- A `Build:` line may stand anywhere in a report, and the backend can add one if the app doesn't. A name
  that's empty or isn't UTF-8 is missing, but conflicts with any other.
- A `Build:` line with no line break after it has an empty name, so it conflicts with an earlier name.
- A report's cost is counted before narrowing and before equal readings are merged, so one whose text
  would be short can still be too large. Its mapping is asked for first, and counts as used.
- A frame outside any report passes through unchanged.
- Frames are Java's. One has to be alone on its line, apart from the app's prefix in a capture.
  A line with a second `(` isn't recognized, such as a frame that broke off where another one begins.

Captures and hangs
- A thread's number is compared as written, like the process's. A date and a time needn't be real ones.
- Several spaces may stand between the date and the time, as between a prefix's other fields.
- A tag may have any bytes but `: `, even spaces or bytes that aren't UTF-8. The spaces that pad it
  don't count, so `Bank    : ` and `Bank: ` are one tag. A line with an empty tag has no prefix.
- A logged `Build:` is still a line of its writer's, so it parts that writer's frames as any text does.
- About 1.5 million lines of 100 bytes are too large, even if other apps wrote them.
- A dump's first line is the app's, so frames of two dumps are never neighbors.
- A lock line's indent is at least one space or tab. A blank line has nothing but white space.

Mappings
- A mapping is refused if it has a bad line, a class's short name twice, or no classes. The pause goes on.
- A line is bad if it has lost a parenthesis, or if another entry or a comment has run into it.
- A mapping is only taken for the build that the stream is waiting for.
- A skip covers one report, and the next report of that build asks again.
- An entry that repeats the short name and range of the one above, and gives one source line, is its
  inlined caller. That line may be written `:13` or `:13:13`. Any other entry is an alternative to it.
- Of R8's comments, only `sourceFile`, `outline`, `outlineCallsite` and `synthesized` are used.
- Nothing here makes lists of calls, and without them only calls of outlines are narrowed.
- A comment of a known kind is a bad line if its fields are wrong, or if it repeats a field's name.
- An `outline` mark covers every entry with the same short name and the same compiled method's name.
- A `synthesized` mark belongs to the method on the line above, not counting comments and blank lines.
  In that class's part of the mapping, it covers each line with the same method, return type and
  parameters. It doesn't cover calls that were inlined into the method. Anywhere else, it's ignored.

Frames
- A line picks the entries whose range holds it, or else those with no range, or else all of that name.
- A source line that the mapping can't give is left out.
- A method that its class's mapping lacks keeps its line, as well as its name.
- The file is the mapping's, or else the frame's if that's named after the class, or else `Class.java`.
- Frames are neighbors only on consecutive lines, and only if the mapping has both methods.
  README.md says which lines a capture or a hang leaves out for that.
- If a run of neighbors contradicts the lists of calls, none of that run is narrowed by them.
- Any code can call an outline or a class's initializer, whatever its list says.

Keys
- A key is 32 hex digits.
- A hang whose main thread has no call that counts still has a key, which all such hangs share.
- Messages don't count, apart from the cases in README.md's limits.
- The compiler's own methods use up none of the five calls. They are the marked ones, accessors
  (`access$` and then only digits), and any whose class or name has `$$ExternalSynthetic`,
  `$$InternalSynthetic`, `$$Lambda$`, `$r8$lambda$` or `-$$Nest$`.
- If readings of a frame have the same names, a call counts unless it's marked in them all. A reading
  that a marked and an unmarked method share is shown once.
- Frames of unmapped classes count only in a stack where no other call does. Then all count but those
  with the compiler's names. Such a name may stand before a `/`, as in `x.Y$$Lambda$1/0x80.run`.
- An ambiguous frame counts as the set of its readings, so it doesn't group with any one of them.
  A reading that has only the compiler's methods is in that set, as an empty one.
- The search for the exception goes no further than the first frame, `Caused by:` or `Suppressed:`.
- Any recognized frame lets a heading below it end the crash, even a suppressed exception's.
- A class's name with neither a colon nor a line break after it may have been cut off, so it names nothing.
