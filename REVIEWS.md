# Reviews
Bugs 1 to 4 and gap 11 have since been fixed, and gap 16's mapping is now refused. The owner settled the other
gaps as built.

## 2027-01-08, at 74ff1df
Two bugs were found, both in keys and exceptions. No fault was found in restored text, builds or pauses.

Tried, through the Go package and its command: messages and headers that resemble a trace's own lines;
traces that a real JVM printed; repeated and nested reports; the output fed back in; a capture with a logged
build, cut at every byte; 20,000 drawn captures against their plain uploads; a hang; odd, cut and refused
mappings; reports at the limit on cost; and failing loaders, one-byte reads and several goroutines at once.
No mapping from R8 or capture from a device was at hand.

Below, each report stands between the usual markers and begins `Build: 1`. POST is `at a.a(SourceFile:1)`
and UNDO is `at a.b(SourceFile:4)`, each after a tab. The mapping is:

    com.bank.PaymentDeclined -> e.g:
    com.bank.LimitException -> xy:
    com.bank.Ledger -> a:
        1:3:void post():40:42 -> a
        4:6:void undo():50:52 -> b

### Bug 1. A message with the line `... and 3 more` gives different crashes one key
Input: these lines and then POST, and a second report of the same lines and then UNDO.

    java.lang.IllegalStateException: 5 payments failed:
      pay-1
      ... and 3 more

Right: the keys `83de640c95c4d8c50b8a0b44b14ce750` and `9e2d3da60a5822ee3850c95f7a8db148`, which they get
without the last line. NOTES.md says that a key covers the top five calls, and that messages don't count.
This is a common way to shorten a list, and isn't Java's `... 3 more`. README.md gave no such limit.

Got: both are `restored` with the key `021adf5bfc6c9d8ee79f379da62fc5d3`, that of the exception with no stack
at all. So a new crash hides in an old one's group. The same happens in a capture, in a cause's message,
with `... tap to see more`, and with `... and 12 more` in a header above the exception.

### Bug 2. Text that names no class becomes the exception, and splits a key
| Input, followed by POST | Right exception | Got |
|-|-|-|
| `e.g: declined`, `payee=J.Smith` | `com.bank.PaymentDeclined` | `payee=J.Smith` |
| `e.g: declined`, `/sdcard/statement.PDF` | `com.bank.PaymentDeclined` | `/sdcard/statement.PDF` |
| `xy: over`, `reason=java.io.IOException` | `com.bank.LimitException` | `reason=java.io.IOException` |
| `PaymentFailed(payee=J.Smith)`, as a Kotlin data class prints itself | none, as with `payee=Smith` | the whole line |

README.md says that the exception is one of the classes named before the stack, and its limits only let a
line "that names a class" win. None of these is a class's name, and messages don't count for a key. So the
first two should have the key `bba7fe10326bb8162fd5fe872bd5a677`, as they do without their second line.

Got: the first has the key `09f7f342f54b842af3b6a6253e925bcd`, and with `payee=A.Jones` it has
`313c440cfbc535b750af5dc99051689f`. One crash gets a group for each customer, and the customer's name lands
in `Exception`, which README.md's sample logs.

### Gaps for the owner to decide
Each was tried, follows the written rules, and could hurt a user. Some were accepted in earlier tickets.

1. **One upload can lose other people's reports.** A report of 34 million empty lines gave `ErrOutOfMemory`,
   and the report after it never came out. With 30 million, it was `too large`. Rule 10 in NOTES.md doesn't
   make this exception.
2. **A cut mapping gives a wrong name with no warning.** Of `1:3:void post():40:42 -> a` and
   `4:6:void undo():50:52 -> a`, the second was cut off. A crash at line 5 was then shown and keyed as `post`.
3. **Two one-line methods with the same short name and range are shown as an inlined call.** With
   `1:1:void post():40:40 -> a` and `1:1:void undo(int):50:50 -> a`, POST reads as `undo` calling `post`.
4. **Any app can end a capture.** Another process logged `=== end of report ===` between the exception and its
   frame. The capture was `restored` with the key of an empty stack, and the frame stayed unreadable.
5. **Anything in the app's process can name the build.** A message's line `Build: google/oriole` gave
   `builds conflict`. If such a line is the only one and names a known build, that build's names are shown.
6. **Other lines of a message can merge different crashes.** POST and UNDO got one key below
   `Thread pool state:`, below an indented `Suppressed: 3 warnings`, and below a server's trace that the message
   quoted, with an empty line after it. README.md warns of the first alone.
7. **A later crash or thread can change a key.** Its `Caused by:` counted below a second `FATAL EXCEPTION:`
   of the same writer, and below `"io" prio=5` in a plain report.
8. **One crash can get a new key in a new build.** It did where only one mapping listed a class on the stack,
   and where R8's `rewriteFrame` comment would have removed an inlined call. That call is also shown, though
   it never began.
9. **A header can become the exception.** `id: 7` won over `java.lang.Throwable`, where `id` was the short
   name of an exception.
10. **One bad mapping stops the sample command.** It exits with 1, and later reports of good builds don't come
    out. A backend that calls `Run` has to `Skip` that build itself.

## 2027-01-08, second review, at 94072ad
Two more bugs were found, one in the limit on cost and one in reading a mapping. Those above weren't tried
again, and the numbers go on from theirs.

Tried, through the Go package and its command: about 170 reports near the limit on cost, by their readings,
inlined calls, indent and causes; a mapping with each line break lost in turn; broken, repeated and deeply
nested comments; outlines; short names that aren't ASCII; frames of other vendors' code; Android's other
headers and prefixes; 500,000 markers on one line; empty and odd arguments from Go; `Run` resumed after
failing reads and writes; and leaks over 200,000 reports and 30,000 Restorers. As before, every mapping and
capture was written by hand. Reports, POST, UNDO and the class `com.bank.Ledger` are as above, and NPE is
`java.lang.NullPointerException`.

### Bug 3. A report of 23 KB closes the Restorer, and the reports after it are lost
Input: add the class `com.bank.PayScreen -> w:`, with 200 ranges of ten inlined calls each. That's the line
`N:N:void XN():7 -> a` for each N from 1 to 200, and within it each letter X from `a` to `j`. The mapping
has 59 KB. Send three reports, with the default limit on memory:

1. NPE, POST
2. NPE, and then 2,300 lines of `at w.a()`, each after a tab
3. NPE, POST

Right: all three come out, and the second is `restored` or `too large`. README.md says that a report of up to
1 MB comes out within a few seconds and 1 GiB. None of its three exceptions applies: the limit wasn't
lowered, the upload is small, and the names are short and plain.

Got: only the first came out. `Run` returned `ErrOutOfMemory`, and the command exited with 1. The same went
for 2,200 and 2,400 frames, while 2,000 were `restored` and 2,450 were `too large`. With a limit of 1,200 MiB,
the 2,300 were restored.

It also happened with six calls to a range, and with a report of 5 KB against 2,000 ranges. It took short
frames with no line, and 38 tries with `(Unknown Source)` didn't show it. So it's more likely to be sent on
purpose than by accident. Unlike gap 1, a limit on the size of uploads doesn't prevent it.

### Bug 4. A mapping that lost the line break after a comment is accepted, and gives wrong names
Input: NPE, POST, with this mapping, whose second line should be two:

    com.bank.Ledger -> a:
    # {"id":"sourceFile","fileName":"Ledger.kt"}    1:3:void post():40:42 -> a
        4:6:void undo():50:52 -> a

Right: the mapping is refused at line 2. NOTES.md says that a line is bad if another entry has run into it,
and a line break that's lost after a class, a field or a method is refused.

Got: the crash in `post` is `restored` as `at com.bank.Ledger.undo(Ledger.java)`, with `undo`'s key and no
warning. A class's line can be lost in the same way, as when a build adds a list of calls with no line break:

    com.bank.Ledger -> a:
        1:3:void post():40:42 -> a
        # {"id":"calls","methods":[]}com.bank.Cards -> b:
        7:9:void freeze():10:12 -> a

Then `at b.a(SourceFile:7)` stays unreadable, and `at a.a(SourceFile)` gets a second reading,
`com.bank.Ledger.freeze`, which doesn't exist.

NOTES.md also says that a comment that isn't JSON is skipped, and tests/mapping_model.tests leaves this case
out on purpose. If the owner wants that rule to win, NOTES.md and README.md need to warn of it.

### More gaps for the owner to decide
Each was tried, follows the written rules, and could hurt a user.

11. **Other vendors' frames get the bank's names.** Play services and WebView run in the app's process, with
    short names of their own. `at a.a(chromium-TrichromeWebViewGoogle.aab-stable-1:1)` is read as a frame of
    `Ledger`. It counts for the key, and the text that showed whose frame it was is replaced.
12. **A report that broke off looks whole.** NPE, POST, UNDO, cut within UNDO, was `restored` with the key of
    NPE, POST, which is another crash's. No field of the event says that the end marker was missing.
13. **A report can be `restored` though none of it was understood.** With ` ~[app:1]` after each frame, as
    Logback writes, POST and UNDO stayed unreadable and shared one key. A capture with years or microseconds
    in its prefixes came out unchanged with no key, just like one that has no crash.
14. **A bundled library can use up a key's five calls.** Below five calls of `androidx`, which the mapping
    lists like the bank's own, POST and UNDO got one key.
15. **Two more ways for one crash to get a new key.** A lambda's body counts with its number, so
    `lambda$onCreate$0` and `lambda$onCreate$1` differ. An outline counts too, unless it has one of the
    compiler's names or its method is marked `synthesized`. A mark on its class isn't enough.
16. **A typo in a list of calls can hide the true name.** An entry had two lists, and the second ended in
    `,]`. That one was skipped as not JSON, so the first was taken as complete and the true reading was dropped.
17. **A hang with Android's own header isn't restored.** Its line `Build: google/oriole/...` gave
    `builds conflict`, though it stood outside the app's dump. The backend has to remove that line.
18. **A Kotlin file's name can be replaced by one that doesn't exist.** With no `sourceFile` comment, a frame
    of `UtilsKt` that said `Utils.kt` came out as `UtilsKt.java`.
