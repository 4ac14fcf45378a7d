//go:build !race

// What the tests of large input share. They're left out under the race detector, where they would be slow.

package retrace

import (
	"bytes"
	"fmt"
	"strings"
	"testing"
	"time"
)

const (
	npe       = "java.lang.NullPointerException"
	post      = "\tat a.a(SourceFile:1)\n"
	undo      = "\tat a.b(SourceFile:4)\n"
	wideFrame = "\tat w.a(Unknown Source)\n"

	// plainKey is the key of a plain report of npe and post.
	plainKey = "0eca3ba6c67fd9831baf372a444f65fd"

	// A mapping has Ledger's undo if undoEntry comes straight after ledger.
	ledger    = "com.bank.Ledger -> a:\n 1:3:void post():40:42 -> a\n"
	undoEntry = " 4:6:void undo():50:52 -> b\n"
)

// numbered repeats text for each N from 1 to count.
func numbered(text string, count int) string {
	var all strings.Builder
	for n := 1; n <= count; n++ {
		all.WriteString(strings.ReplaceAll(text, "N", fmt.Sprint(n)))
	}
	return all.String()
}

// wideClass has 2,000 numbered entries, all of which wideFrame picks.
func wideClass(entry string) string { return "com.bank.Wide -> w:\n" + numbered(entry, 2000) }

func listOfCalls(others int) string {
	return `# {"id":"calls","methods":[` + numbered(`"x.Y.zN",`, others) + `"com.bank.Wide.m"]}` + "\n"
}

// largeTable has about 3 KB for each class. A class has 20 methods with one short name, and each
// method has one inlined call.
func largeTable(classes int) []byte {
	var table bytes.Buffer
	for class := range classes {
		fmt.Fprintf(&table, "com.bank.feature.payments.Screen%d -> p.c%d:\n", class, class)
		fmt.Fprintf(&table, "# {\"id\":\"sourceFile\",\"fileName\":\"Screen%d.kt\"}\n", class)
		for line := 1; line <= 20; line++ {
			fmt.Fprintf(&table, "    %d:%d:long com.bank.core.Money.round(java.math.BigDecimal,int):7:7 -> a\n", line, line)
			fmt.Fprintf(&table, "    %d:%d:void step%d(android.content.Context,java.lang.String):%d -> a\n", line, line, line, 100+line)
		}
	}
	return table.Bytes()
}

func crashWith(lines string) string {
	return reportWith("Build: 1\n" + npe + "\n" + strings.TrimSuffix(lines, "\n"))
}

func logged(process, thread, tag, text string) string {
	return "01-07 10:00:00.123  " + process + "  " + thread + " E " + tag + ": " + text
}

func reportIn(format, lines string) string {
	return reportWith("Format: " + format + " 4242\nBuild: 1\n" + strings.TrimSuffix(lines, "\n"))
}

// betweenPlainReports returns a report's event, and expects it to leave those around it unharmed.
func betweenPlainReports(t *testing.T, r *Restorer, classes, report string) Event {
	t.Helper()
	var events []Event
	loads := 0
	load := func(string) ([]byte, error) {
		loads++
		return []byte(ledger + classes), nil
	}
	plain := crashWith(post)
	expectError(t, r.Run(strings.NewReader(plain+report+plain), load, func(event Event) error {
		events = append(events, event)
		return nil
	}), nil)
	if len(events) != 3 || loads != 1 {
		t.Fatalf("got %d events and %d loads, want 3 and 1", len(events), loads)
	}

	want := Event{
		Kind: Report, Status: Restored, Build: "1", Original: plain,
		Text: crashWith("\tat com.bank.Ledger.post(Ledger.java:40)"),
		Key:  plainKey, Exception: npe,
	}
	if events[0] != want || events[2] != want {
		t.Fatalf("got %#v and %#v, want %#v", events[0], events[2], want)
	}
	return events[1]
}

func expectTooLarge(t *testing.T, r *Restorer, classes, report string) {
	t.Helper()
	got := betweenPlainReports(t, r, classes, report)
	if got != (Event{Kind: Report, Status: TooLarge, Build: "1", Original: report, Text: report}) {
		t.Errorf("got the status %q and the key %q, want the report unchanged and too large", got.Status, got.Key)
	}
}

// expectAllRestored returns the key of a report whose frames are all the app's, in post or undo.
func expectAllRestored(t *testing.T, report string) string {
	t.Helper()
	want := strings.NewReplacer(
		post, "\tat com.bank.Ledger.post(Ledger.java:40)\n",
		undo, "\tat com.bank.Ledger.undo(Ledger.java:50)\n",
	).Replace(report)
	start := time.Now()
	got := betweenPlainReports(t, open(t, ""), undoEntry, report)
	taken := time.Since(start)
	if got.Status != Restored || got.Text != want || taken > 10*time.Second {
		t.Errorf("got the status %q and %d bytes after %v, want every frame restored", got.Status, len(got.Text), taken)
	}
	return got.Key
}

// expectOutput runs a stream whose builds all have this table, and returns how many keys it had.
func expectOutput(t *testing.T, table []byte, input, want string) int {
	t.Helper()
	var output strings.Builder
	keys := map[string]bool{}
	load := func(string) ([]byte, error) { return table, nil }
	err := open(t, "").Run(strings.NewReader(input), load, func(event Event) error {
		output.WriteString(event.Text)
		keys[event.Key] = true
		return nil
	})
	expectError(t, err, nil)
	if output.String() != want {
		t.Errorf("the output has %d bytes, and differs from the %d expected", output.Len(), len(want))
	}
	return len(keys)
}
