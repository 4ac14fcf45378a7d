# Reviews

## 2027-01-08, at 74ff1df
Two bugs were found, both in keys and exceptions. No fault was found in restored text, builds or pauses.

Tried, through the Go package and its command: messages and headers that resemble a trace's own lines;
traces that a real JVM printed; repeated and nested reports; the output fed back in; a capture with a logged
build, cut at every byte; 20,000 drawn captures against their plain uploads; a hang; odd, cut and refused
mappings; reports at the limit on cost; and failing loaders, one-byte reads and several goroutines at once.
No mapping from R8 or capture from a device was at hand.

Below, each report stands between the usual markers and begins `Build: 1`. POST is `at a.a(SourceFile:1)`
and UNDO is `at a.b(SourceFile:4)`, each after a tab. The mapping is:

    com.bank.PaymentDeclined -> e.g:
    com.bank.LimitException -> xy:
    com.bank.Ledger -> a:
        1:3:void post():40:42 -> a
        4:6:void undo():50:52 -> b

### Bug 1. A message with the line `... and 3 more` gives different crashes one key
Input: these lines and then POST, and a second report of the same lines and then UNDO.

    java.lang.IllegalStateException: 5 payments failed:
      pay-1
      ... and 3 more

Right: the keys `83de640c95c4d8c50b8a0b44b14ce750` and `9e2d3da60a5822ee3850c95f7a8db148`, which they get
without the last line. NOTES.md says that a key covers the top five calls, and that messages don't count.
This is a common way to shorten a list, and isn't Java's `... 3 more`. README.md gave no such limit.

Got: both are `restored` with the key `021adf5bfc6c9d8ee79f379da62fc5d3`, that of the exception with no stack
at all. So a new crash hides in an old one's group. The same happens in a capture, in a cause's message,
with `... tap to see more`, and with `... and 12 more` in a header above the exception.

### Bug 2. Text that names no class becomes the exception, and splits a key
| Input, followed by POST | Right exception | Got |
|-|-|-|
| `e.g: declined`, `payee=J.Smith` | `com.bank.PaymentDeclined` | `payee=J.Smith` |
| `e.g: declined`, `/sdcard/statement.PDF` | `com.bank.PaymentDeclined` | `/sdcard/statement.PDF` |
| `xy: over`, `reason=java.io.IOException` | `com.bank.LimitException` | `reason=java.io.IOException` |
| `PaymentFailed(payee=J.Smith)`, as a Kotlin data class prints itself | none, as with `payee=Smith` | the whole line |

README.md says that the exception is one of the classes named before the stack, and its limits only let a
line "that names a class" win. None of these is a class's name, and messages don't count for a key. So the
first two should have the key `bba7fe10326bb8162fd5fe872bd5a677`, as they do without their second line.

Got: the first has the key `09f7f342f54b842af3b6a6253e925bcd`, and with `payee=A.Jones` it has
`313c440cfbc535b750af5dc99051689f`. One crash gets a group for each customer, and the customer's name lands
in `Exception`, which README.md's sample logs.

### Gaps for the owner to decide
Each was tried, follows the written rules, and could hurt a user. Some were accepted in earlier tickets.

1. **One upload can lose other people's reports.** A report of 34 million empty lines gave `ErrOutOfMemory`,
   and the report after it never came out. With 30 million, it was `too large`. Rule 10 in NOTES.md doesn't
   make this exception.
2. **A cut mapping gives a wrong name with no warning.** Of `1:3:void post():40:42 -> a` and
   `4:6:void undo():50:52 -> a`, the second was cut off. A crash at line 5 was then shown and keyed as `post`.
3. **Two one-line methods with the same short name and range are shown as an inlined call.** With
   `1:1:void post():40:40 -> a` and `1:1:void undo(int):50:50 -> a`, POST reads as `undo` calling `post`.
4. **Any app can end a capture.** Another process logged `=== end of report ===` between the exception and its
   frame. The capture was `restored` with the key of an empty stack, and the frame stayed unreadable.
5. **Anything in the app's process can name the build.** A message's line `Build: google/oriole` gave
   `builds conflict`. If such a line is the only one and names a known build, that build's names are shown.
6. **Other lines of a message can merge different crashes.** POST and UNDO got one key below
   `Thread pool state:`, below an indented `Suppressed: 3 warnings`, and below a server's trace that the message
   quoted, with an empty line after it. README.md warns of the first alone.
7. **A later crash or thread can change a key.** Its `Caused by:` counted below a second `FATAL EXCEPTION:`
   of the same writer, and below `"io" prio=5` in a plain report.
8. **One crash can get a new key in a new build.** It did where only one mapping listed a class on the stack,
   and where R8's `rewriteFrame` comment would have removed an inlined call. That call is also shown, though
   it never began.
9. **A header can become the exception.** `id: 7` won over `java.lang.Throwable`, where `id` was the short
   name of an exception.
10. **One bad mapping stops the sample command.** It exits with 1, and later reports of good builds don't come
    out. A backend that calls `Run` has to `Skip` that build itself.
