# Crash Trace Name Restorer
A released app has its names shortened, which makes its crash reports unreadable. This library lets a Go
backend make a stream of such reports readable again. It's written in Stet, and touches no storage itself.

A *report* stands between two markers, and names the build that crashed:

    === crash report ===
    Build: 4.1.0
    a.b: 120.00 short
        at a.a.a(SourceFile:5)
    === end of report ===

The library pauses to ask you for that build's *mapping*, which is the mapping.txt of R8 or ProGuard. It
then restores the names in each *frame*, along with the calls that the compiler inlined:

    at a.a.a(SourceFile:5)    becomes    at com.bank.Money.requireFunds(Money.java:8)
                                         at com.bank.Ledger.post(Ledger.kt:43)

If several *readings* of a frame remain possible, all are shown, and each line says which one it belongs to:

    [1 of 2] at com.bank.PayScreen.confirm(PayScreen.java)
    [2 of 2] at com.bank.PayScreen.cancel(PayScreen.java)

All other text passes through unchanged. Beside the text, you get the exception's readable name, and a *key*
that similar crashes share in any build. Besides a *plain* report like the one above, the library reads
Android's log *captures* and its traces of *hangs*. Read [Limits](#limits) before you rely on it.

## Try it
You need Stet, Go 1.25 or later and a C compiler.

    stet build --lib c retrace.stet -o go/lib
    cd go
    go run ./cmd/retrace ../sample/mappings < ../sample/reports.txt

That prints sample/restored.txt. To ship the library, build it with `release` in place of `build`.

## Call it from Go
This program is go/cmd/example/main.go. `Run` reads a stream, calls `load` for each mapping that it
lacks, and calls `show` for each report and each line between reports.

```go
// Command example restores one report, with a mapping that it has in memory.
package main

import (
	"fmt"
	"log"
	"strings"

	"retrace"
)

const mapping = `com.bank.NoFundsException -> a.b:
com.bank.Ledger -> a.a:
    1:3:void post():40:42 -> a
`

const reports = `=== crash report ===
Build: 4.1.0
a.b: 120.00 short
    at a.a.a(SourceFile:2)
=== end of report ===
`

func load(build string) ([]byte, error) {
	if build != "4.1.0" {
		return nil, retrace.ErrNoMapping // The report then passes through unchanged.
	}
	return []byte(mapping), nil
}

func show(event retrace.Event) error {
	fmt.Print(event.Text)
	if event.Kind == retrace.Report {
		fmt.Println(event.Status, event.Key, event.Exception)
	}
	return nil
}

func main() {
	restorer, err := retrace.New(8) // It keeps the 8 mappings that were used last.
	if err != nil {
		log.Fatal(err)
	}
	defer restorer.Close()

	if err := restorer.Run(strings.NewReader(reports), load, show); err != nil {
		log.Fatal(err)
	}
}
```

In go/, `go run ./cmd/example` prints:

```
=== crash report ===
Build: 4.1.0
a.b: 120.00 short
    at com.bank.Ledger.post(Ledger.java:41)
=== end of report ===
restored 977a7ce253c417cf0f92a0fe5c47b78a com.bank.NoFundsException
```

To use the package from your own module, add `require retrace v0.0.0` and `replace retrace => PATH/go`
to its go.mod.

To drive it yourself, `Push` bytes, call `Next` until it says `NeedsInput`, and `Finish` at the end
of the stream. When `Next` says `NeedsMapping`, nothing more comes out until you `Supply` or `Skip`
that build. Give each stream that runs at the same time its own Restorer.

## What's proved and what's tested
The rules below are proved for all input, and each says where its proof stops. They all share two gaps:
- The proofs say nothing of memory or time. They assume that memory doesn't run out, and `ErrOutOfMemory`
  loses every report that the Restorer held.
- Reading a mapping is only tested, and so is recognizing a `Format:` line, a prefix or a lock line. The
  proofs start from what was read.

The [reference](#reference) explains the terms.
- **Builds.** A report is only restored with a mapping that was supplied for its build. All its `Build:`
  lines have to name that build, and end in a line break. Such a report waits for that mapping, and is
  restored unless you skip it or it's too large. Any other report comes out unchanged, with no key or
  exception, and with the status that says why. Which mapping is dropped to make room is only tested.
- **Names.** A frame shows every reading that its short names, its line and its neighbors leave possible,
  each with its inlined calls in order. Each name comes from an entry with the frame's short names. If
  there's no such entry, the method keeps its name. That impossible readings are dropped is only tested,
  and so are file names and exact source lines. Where neighbors contradict the lists of calls, it's proved
  that each frame keeps a reading, and only tested that it keeps them all.
- **Other text.** In a restored report, only the app's frames of mapped classes change. Every other line is
  unchanged and in its place. That includes a frame of WebView or Play services, whatever the mapping lists.
  src/frame_spec.stet says exactly which text is a frame, and which frames are theirs.
- **Pauses.** Every byte that's pushed is either still held or has been handed out once, in order, as
  a line or as a report's original. A pause, a skip or a refused mapping doesn't change that.
- **Where reports end.** Every report starts with a begin marker. It never runs on past the next one, or
  past an end marker's line, wherever an upload broke off. A marker counts at the end of any line, even one
  that another app logged. A report with no other marker in it comes out in one piece. The pieces are the
  same however the stream is cut into chunks, and whenever you call `Next`. A restored report depends only
  on its own bytes and its mapping.
- **Keys.** A crash's key is made from its exception, its causes and the top five calls of each, as
  src/stacks_spec.stet and src/grouping_spec.stet say. Two crashes that read alike, line by line, share a key
  and an exception in any build. Source lines and the order of a frame's readings don't count. A class has to
  be written with a dot in both crashes, or in neither. Lines below a crash's end add nothing, though it's
  only tested that they can't narrow a frame above it.

  **It isn't proved that messages stay out of a key or an exception, or that different crashes get different
  keys,** and [Limits](#limits) has exceptions to both. It's proved which text has the shape of a class's
  name, and just where `... 3 more` ends a stack. Finding the name within a line is only tested, and so is
  recognizing a heading or `Suppressed:`. It's also only tested which methods are the compiler's, just what
  JSON is hashed, and that inlining doesn't change a key.
- **Exceptions.** An exception is always a class of the mapping, or text with the shape of a class's name.
- **Captures and hangs.** The app's lines, a capture's crash and a hang's main thread are picked as
  src/layout_spec.stet says. Each writer's lines are read in order, apart from the others'. Each call that
  a frame becomes has that frame's prefix. A restored report has a key just if it's plain, or has a crash or
  a main thread. Only the text of that crash or thread, without prefixes, decides the key and the exception,
  given the format and the mapping. A hang has no exception, and its key comes from its main thread's top five
  calls. Three things are only tested: that a logged crash has the same names, key and exception as a plain
  one, that other apps' lines don't change which readings are shown, and that no hang has a crash's key.
- **Logged builds.** A line names a build only if it begins with `Build:`, or if it's in a capture and has
  `Build:` straight after the app's prefix. If a capture names its build, you can add the same build below
  `Format:` without changing its build, key or exception. That holds unless the added line makes it too
  large. That its restored frames stay the same is only tested.
- **Too large.** Whether a report is too large depends only on its own bytes and its mapping. It then
  comes out whole and unchanged, every mapping stays loaded, and the rest of the stream stays as it was.
  That the cost follows [its table](#cost) is only tested.
- **Damage.** No report or mapping makes the library panic or loop forever.

The Go package is only tested. test/hosts.sh runs its tests, which include damaged input and a 100 MB
mapping. **That a report fits in 1 GiB is only tested,** by reports that are just within the limit on
cost. The gate runs four of the hungriest kinds, and slow/limit.sh runs many more, most of them drawn.
The number that you pass to `New` is checked at run time.

Streams, mappings, narrowing, keys, captures and hangs are also compared with plain models, and one of those
prints a drawn crash in two drawn builds. tests/stored_keys.tests has keys that mustn't change. The mappings,
captures and hangs in the tests were written for them, and none came from R8 or Android itself.

To check all this, run `stet prove --thorough` and then `stet test --thorough --scripts`, which make up the gate.

## Reference
NOTES.md has the finer rules.

### Reports
A report names its build on a line of its own. An upload may break off at any byte without affecting the
next report, since what stands before a begin marker is read as if the stream had ended there. A `Build:`
line with no line break after it may have lost part of its name, so its report passes through unchanged.
Add no line break or text of your own after an upload, since that would hide the cut.

WebView and Play services run in the app's process, with short names of their own. If the text in a frame's
parentheses begins with `chromium-` or `:com.google.android.gms`, it's treated as a frame of an unmapped class,
in every format. So it comes out unchanged, narrows no neighbor, and counts for a key only in a stack where no
mapped call does.

A line that begins with `at ` after any indent, but isn't a recognized frame, is passed over for the key
and the exception. The frames on either side of it aren't neighbors. That goes for those two vendors' lines
too, so an unrecognized one, such as `at a.b(:com.google.android.gms)`, never counts for a key.

### Mappings
A comment that begins with `{`, after any white space, has to be one whole JSON object with only white space
after it, or the mapping is refused. Objects of unknown kinds are skipped, even if they repeat a field's name,
and so are all other comments.

Neighboring frames narrow a frame in two ways:

- The frame of an R8 *outline*, which is code that several methods had in common, tells which part
  of its caller was running.
- Your build may add a comment below an entry, with every method of the app that its code can call,
  including overrides and the compiler's own methods, such as accessors. A reading that clashes with
  the frame above or the one below is dropped. An entry with no list can call anything.

      1:4:void confirm():25:28 -> a
      # {"id":"calls","methods":["com.bank.Ledger.post"]}

### Exceptions and keys
**The exception** is one of the classes named before the stack. The search stops at the first that the
report writes with a dot, and whose readable name ends in `Exception` or `Error`. If there's none, it
takes the last with such an ending, or else the last class named.

For the exception and for a cause, text that isn't a short name in the mapping names a class only if it's two
or more parts joined by single dots. A part has one or more letters, digits, `_` or `$`, and doesn't begin with
a digit. Any character outside ASCII counts as a letter. The last part has to begin with `A` to `Z`.

**A stack** that has frames ends at any ordinary text. Below an unindented `Caused by: `, Java's `... 3 more`
also ends an empty one. That's `... `, one or more digits and ` more`, apart from white space around it.
Anywhere else, or in any other form, such a line is ordinary text.

**Other stacks** are restored, but don't count for the key or the exception. An indented line that begins
`Suppressed: ` ends the stack above it, even an empty one, and a later unindented `Caused by:` still counts.
A thread's *heading* is an unindented line that begins `Exception in thread "`, or that begins `Thread `
and ends with a colon, apart from white space. Below a frame, or below the line at which the search for the
exception stopped, a heading ends the crash.

**A key** covers the first stack and each unindented `Caused by:`, by its exception and its top five calls. It
leaves out the compiler's own methods, though they stay in the text. Those include lambdas' wrappers,
accessors such as `access$000`, and methods that the mapping marks:

    1:1:void post(java.lang.Object):0:0 -> c
    # {"id":"com.android.tools.r8.synthesized"}

### Captures and hangs
The line right after the begin marker may be `Format: logcat PID` or `Format: hang PID`, apart from trailing
white space. Anywhere else, or in any other form, it's ordinary text. PID is the app's process number, in
digits, and is compared as written. Only that process's lines are restored, or count for the key and the
exception. All others come out unchanged and in their places.

A capture with no crash, or a hang with no main thread, is still `restored`, but has no key or exception.

**A capture** is what `logcat -v threadtime` prints. This is sample/capture.txt:

```
=== crash report ===
Format: logcat 4242
Build: 4.1.0
01-07 10:00:00.123  4242  4242 E AndroidRuntime: FATAL EXCEPTION: main
01-07 10:00:00.123  4242  4242 E AndroidRuntime: a.b: 120.00 short
01-07 10:00:00.123   977   977 W Weather :     at a.a.a(SourceFile:5)
01-07 10:00:00.124  4242  4242 E AndroidRuntime:     at a.a.a(SourceFile:5)
01-07 10:00:00.124  4242  4242 E AndroidRuntime:     at a.c.a(SourceFile:2)
=== end of report ===
```

In go/, `go run ./cmd/retrace ../sample/mappings < ../sample/capture.txt` prints:

```
=== crash report ===
Format: logcat 4242
Build: 4.1.0
01-07 10:00:00.123  4242  4242 E AndroidRuntime: FATAL EXCEPTION: main
01-07 10:00:00.123  4242  4242 E AndroidRuntime: a.b: 120.00 short
01-07 10:00:00.123   977   977 W Weather :     at a.a.a(SourceFile:5)
01-07 10:00:00.124  4242  4242 E AndroidRuntime:     at com.bank.Money.requireFunds(Money.java:8)
01-07 10:00:00.124  4242  4242 E AndroidRuntime:     at com.bank.Ledger.post(Ledger.kt:43)
01-07 10:00:00.124  4242  4242 E AndroidRuntime:     at com.bank.PayScreen.confirm(PayScreen.java:22)
=== end of report ===
restored: build="4.1.0" key="4cccbd6de2e0321b35e9da2ea4890a7a" exception="com.bank.NoFundsException"
```

- A *prefix* starts its line. It has a date and a time in just that shape, a process number, a thread number,
  one letter of `VDIWEF` and a tag, with spaces between them. It ends with the line's first `: `.
- The app's lines with the same thread number and tag have one *writer*, and each writer is read by itself.
  Frames are neighbors if they're consecutive among their writer's lines.
- The crash starts at the app's first line that begins `FATAL EXCEPTION:` after its prefix. Its key and
  exception are those of a plain report of that writer's lines from there on, without their prefixes.

**A capture can take its build from the log.** This is sample/logged_build.txt:

```
=== crash report ===
Format: logcat 4242
01-07 09:58:12.004  4242  4242 I Bank    : Build: 4.1.0
01-07 09:59:30.500   977   977 I Weather : Build: 4.2.0
01-07 10:00:00.123  4242  4242 E AndroidRuntime: FATAL EXCEPTION: main
01-07 10:00:00.123  4242  4242 E AndroidRuntime: a.b: 120.00 short
01-07 10:00:00.124  4242  4242 E AndroidRuntime:     at a.a.a(SourceFile:2)
=== end of report ===
```

In go/, `go run ./cmd/retrace ../sample/mappings < ../sample/logged_build.txt` prints:

```
=== crash report ===
Format: logcat 4242
01-07 09:58:12.004  4242  4242 I Bank    : Build: 4.1.0
01-07 09:59:30.500   977   977 I Weather : Build: 4.2.0
01-07 10:00:00.123  4242  4242 E AndroidRuntime: FATAL EXCEPTION: main
01-07 10:00:00.123  4242  4242 E AndroidRuntime: a.b: 120.00 short
01-07 10:00:00.124  4242  4242 E AndroidRuntime:     at com.bank.Ledger.post(Ledger.kt:41)
=== end of report ===
restored: build="4.1.0" key="977a7ce253c417cf0f92a0fe5c47b78a" exception="com.bank.NoFundsException"
```

- `Build:` has to come straight after a prefix with the app's process number. The thread, the letter and the
  tag don't matter, and the line may stand anywhere. It's then read like a `Build:` line with no prefix.
- Neither kind of line outranks the other. If any two differ, the status is `builds conflict` and there's no key.
- Another process's logged `Build:` is ordinary text. So is any logged `Build:` in a plain report or a hang.

**A hang** has a *dump* of the threads of each process. This is sample/hang.txt:

```
=== crash report ===
Format: hang 4242
Build: 4.2.0
----- pid 4242 at 2027-01-07 10:00:00 -----
"main" prio=5 tid=1 Native
  at a.c.a(Native method)
  - locked <0x0a> (a a.c)
  at a.a.a(SourceFile:2)
----- pid 977 at 2027-01-07 10:00:00 -----
"main" prio=5 tid=1 Waiting
  at a.a.a(SourceFile:2)
=== end of report ===
```

In go/, `go run ./cmd/retrace ../sample/mappings < ../sample/hang.txt` prints:

```
=== crash report ===
Format: hang 4242
Build: 4.2.0
----- pid 4242 at 2027-01-07 10:00:00 -----
"main" prio=5 tid=1 Native
  at com.bank.Ledger.post(Native method)
  - locked <0x0a> (a a.c)
  at com.bank.PayScreen.confirm(PayScreen.java:26)
----- pid 977 at 2027-01-07 10:00:00 -----
"main" prio=5 tid=1 Waiting
  at a.a.a(SourceFile:2)
=== end of report ===
restored: build="4.2.0" key="48618e2fd41e6818620ab92809c96201" exception=""
```

- A dump starts at a line that begins `----- pid PID at `, and ends at the next that begins `----- `, or with
  the report. Every thread in the app's dumps is restored, and keeps `(Native method)`.
- A *lock line* begins `- ` after an indent. Frames with only lock lines between them are neighbors.
- The main thread starts at the app's first line that begins `"main" `. It ends at the next line that's blank
  or begins with `"`, or with its dump. Its frames are one stack, whose top five calls make the key.
- A hang has no exception, and never shares a key with a report in another format.

### Cost
Each frame grows by all its readings, so even a small upload could ask for gigabytes. So each report has a
*cost*, which is roughly the bytes that restoring it has to handle, and depends only on the report and its
mapping. One that costs more than 250 million comes out unchanged and in its place, with the status
`too large`, its build, and no key or exception. The stream goes on.

| For each | It costs |
|-|-|
| line | 70. If it stays unchanged, add its size (at least 48), and that of any class that it names as an exception would |
| call, inlined or not, in each entry that a frame's line picks | the sizes of its name, its file and the frame's line, and at least 48 |
| call in a frame that picks several entries, or at a position in a call of an outline | 16 more |
| entry that's picked in a run of neighbors, if a frame of that run picks several | the size of its method's name, and 16 and the name's size for each in its list of calls |
| frame whose short names have over 5,000 entries | 4 for each entry |
| position in a call of an outline | 4 for each entry with the frame's short names, and the calls there, as above |
| report | what its widest frame's *width* has above a million. That's 100 and the name's size, for each of the frame's calls |

In the first two rows, a name's quotes and backslashes count twice, and a name of over 100 bytes costs a
quarter of its size more.

In a capture, a line's size includes its prefix, so each call pays for the prefix that it's printed with.
A line that isn't the app's stays unchanged, and names no class.

## Limits
### Size, memory and time
- **A report may [cost](#cost) at most 250 million.** A plain one can have a million frames of about two calls
  each, or 1,400 frames with 2,000 readings each. One core restores about a million frames a second.
- A report of up to 1 MB comes out within a few seconds and 1 GiB. The slowest that was found took 9 s, with a
  mapping that gave 300,000 methods one short name.
- **Running out of memory loses other reports.** A report may take 1 GiB to restore, or what you pass to
  `LimitReportMemory`, and Go then copies its text. Beyond that, `ErrOutOfMemory` closes the Restorer and loses
  the input that it held. That can happen if you lower that limit, or if an upload has tens of megabytes. It can
  also happen if a mapping has long names made of control characters, or a single name of about a gigabyte.
- A report is held in memory until it ends, so limit the size of uploads.
- Nothing limits the memory that a mapping takes. One of 100 MB loads in about half a second and takes about
  300 MB. If such mappings are often swapped, glibc may hold on to twice as much, which `MALLOC_ARENA_MAX=1` avoids.

### What the backend has to see to
- The library trusts that the mapping which you supply for a build is that build's, and that its lists of calls
  are complete.
- **Check that a mapping arrived whole.** One that was cut off is only refused if its last line is bad, and may
  otherwise give wrong names. A comment that doesn't begin with `{` can swallow a line unnoticed, if the line
  break after it is lost.
- A mapping that's refused stops `Run`, so `Skip` that build and call `Run` again. The sample command doesn't,
  and exits with 1 before any later report comes out.
- **The process number is trusted.** If it's another app's, or the system gave it to another app or build
  during the capture, those frames are restored with this build's mapping, and get wrong names. A build
  that's logged under that number is taken for the app's.
- The app mustn't log anything else that begins `Build:`, even as a line of an exception's message.
- Remove Android's own line `Build: google/...` from a hang. It gives `builds conflict`, even outside the app's dump.

### Reports that look better than they are
- A report that broke off is `restored` like a whole one, and nothing says that its end marker was missing. Its
  key is that of what arrived, which may be another crash's. Any app can end a capture early by logging a marker.
- A report is `restored` even if none of it was understood. Frames with text after them, such as Logback's
  ` ~[app:1]`, stay unreadable, so different crashes share a key. A capture with years or microseconds in its
  prefixes comes out unchanged with no key, like one that has no crash.

### Wrong names
- Only WebView and Play services are told apart from the app. Any other vendor's frames can get the app's names.
- Two one-line methods with the same short name and range, one below the other, are shown as an inlined call.
- With no `sourceFile` comment, a frame of `UtilsKt` that says `Utils.kt` gets the file `UtilsKt.java`.
- R8's `rewriteFrame` comment isn't used, so a call that it would remove is shown, and counts for the key.

### The wrong exception
- If `id` is the short name of a class that ends in `Exception` or `Error`, the header `id: 7` wins over an
  exception without that ending, such as `java.lang.Throwable`. A header with a dot, such as `a.b: 7`, can win
  over any.
- If the exception lacks the dot or the ending, a later line of its message that names a class can win. If there's
  also no frame above a later thread's heading, the crash can take that thread's exception, frames and causes.
- **Text such as `J.Smith`, alone on a line, passes for a class.** So does `J.Smith: 5`.

### One key for different crashes
- A message can leave a whole stack out of the key. That happens if one of its lines looks like a heading or an
  indented `Suppressed: `, or if it quotes another trace and goes on, even with an empty line.
- The crash's own heading ends it early, if a frame or a header such as `a.b: 7` stands above that heading.
- A bundled library such as `androidx` is in the mapping like the app's own code, so it can use up the five calls.

### Several keys for one crash
- A thread that's introduced without a heading, as by `"io" prio=5`, doesn't end the crash, and nor does a second
  `FATAL EXCEPTION:` of the same writer. Their causes count, and so do their frames if the stack above is empty.
- A method that only one build marks as the compiler's may give two keys. So may a class that only some builds'
  mappings list, since the others take it for the platform's.
- A lambda's body counts with its number, so `lambda$onCreate$0` and `lambda$onCreate$1` differ. An outline counts
  too, unless it has one of the compiler's names or its method is marked. A mark on its class isn't enough.
- Inlining can change a key if a frame has several readings or no line, or if R8 wrote a `rewriteFrame` comment.
