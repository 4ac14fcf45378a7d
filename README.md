# Crash Trace Name Restorer
A library that a Go backend calls to make a stream of crash reports readable. It picks each report's
mapping by its build, pauses when that has to be loaded, restores names and inlined calls, and gives
each report a key for grouping similar crashes. It's written in Stet, and touches no storage itself.

    at a.a.a(SourceFile:5)    becomes    at com.bank.Money.requireFunds(Money.java:8)
                                         at com.bank.Ledger.post(Ledger.kt:43)

## Try it
You need Go 1.25 or later and a C compiler.

    stet build --lib c retrace.stet -o go/lib
    cd go
    go run ./cmd/retrace ../sample/mappings < ../sample/reports.txt

That prints sample/restored.txt. To ship the library, build it with `release` in place of `build`.

## Call it from Go
The package is in go/. Use it from your module with `require retrace v0.0.0` and
`replace retrace => PATH/go`.

```go
restorer, err := retrace.New(8) // It keeps the 8 mappings that were used last.
if err != nil {
	return err
}
defer restorer.Close()

load := func(build string) ([]byte, error) {
	if table, found := tables[build]; found {
		return table, nil
	}
	return nil, retrace.ErrNoMapping // The report then passes through unchanged.
}
return restorer.Run(os.Stdin, load, func(event retrace.Event) error {
	if event.Kind == retrace.Report {
		log.Println(event.Status, event.Build, event.Key, event.Exception)
	}
	_, err := os.Stdout.WriteString(event.Text)
	return err
})
```

To drive it yourself, `Push` bytes, call `Next` until it says `NeedsInput`, and `Finish` at the end
of the stream. When `Next` says `NeedsMapping`, nothing more comes out until you `Supply` or `Skip`
that build. Give each stream that runs at the same time its own Restorer.

A report is held in memory until it ends, so limit the size of uploads. A 100 MB mapping loads in
about half a second and takes about 300 MB. If such mappings are often swapped, glibc may hold on to
twice as much, which `MALLOC_ARENA_MAX=1` avoids. One core restores about a million frames a second.

## Formats
**A report** stands between these markers, and names its build on a line of its own:

    === crash report ===
    Build: 4.1.0
    a.b: 120.00 short
        at a.a.a(SourceFile:5)
    === end of report ===

An upload may break off at any byte without affecting the next report. What stands before a begin
marker is read as if the stream had ended there. A `Build:` line with no line break after it may have
lost part of its name, so its report passes through unchanged.

If several readings of a frame remain possible, each line says which one it belongs to:

    [1 of 2] at com.bank.PayScreen.confirm(PayScreen.java)
    [2 of 2] at com.bank.PayScreen.cancel(PayScreen.java)

**A mapping** is the mapping.txt of R8 or ProGuard. Neighboring frames narrow a frame in two ways:

- The frame of an R8 *outline*, which is code that several methods had in common, tells which part
  of its caller was running.
- Your build may add a comment below an entry, with every method of the app that its code can call,
  including overrides. A reading that clashes with the frame above or the one below is dropped.
  An entry with no list can call anything.

      1:4:void confirm():25:28 -> a
      # {"id":"calls","methods":["com.bank.Ledger.post"]}

**A key** leaves out the compiler's own methods, though they stay in the text. Those include lambdas'
wrappers, accessors such as `access$000`, and methods that the mapping marks:

    1:1:void post(java.lang.Object):0:0 -> c
    # {"id":"com.android.tools.r8.synthesized"}

Only a build's own marks can be known, so a method that's marked in one build alone may give two keys.

NOTES.md has the finer rules.

## What's proved and what's tested
Proved, for all input:
- A report is only restored with a mapping that was supplied for the build that all its `Build:`
  lines name, and only if each of those has its line break. Any other report comes out unchanged.
  Reading the name from a `Build:` line is only tested.
- Every report starts with a begin marker, with nothing before it. That every marker is found, and
  where a report ends, are only tested.
- Every byte that's pushed is either still held or has been handed out once, in order, as a line or
  as a report's original. A pause, a skip or a refused mapping doesn't change that.
- In a restored report, each line that isn't a recognized frame is unchanged and in its place.
  Which lines are recognized is only tested.
- An entry whose range holds a frame's line is a candidate, and with no line, every entry of that
  name is. Neighbors never take away a frame's last candidate. If a choice of candidates fits the
  lists of calls throughout the report, its names are all among the readings. Looking up a short
  name, following a call of an outline and printing the readings are only tested.
- The library's own code can't panic, except by running out of memory or at three lookups in the
  mapping reader, which are checked at run time. Go would then get an error, and the Restorer would close.

Only tested: reading mappings, source lines and file names, grouping keys, that impossible readings
are dropped, that chunk sizes and earlier uploads make no difference to a report, and the Go package.
Streams, narrowing and keys are compared with plain models, and test/hosts.sh runs the Go tests, which
include a 100 MB mapping. The mappings in the tests were written for them, and none came from R8 itself.

The library trusts that the table which you supply for a build is that build's, and that its lists
of calls are complete.
