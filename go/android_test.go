//go:build !race

package retrace

import (
	"strings"
	"testing"
	"time"
)

const (
	post = "\tat a.a(SourceFile:1)\n"
	undo = "\tat a.b(SourceFile:4)\n"
)

func logged(process, thread, tag, text string) string {
	return "01-07 10:00:00.123  " + process + "  " + thread + " E " + tag + ": " + text
}

func reportIn(format, lines string) string {
	return reportWith("Format: " + format + " 4242\nBuild: 1\n" + strings.TrimSuffix(lines, "\n"))
}

// expectAllRestored returns the key of a report whose frames are all the app's, in post or undo.
func expectAllRestored(t *testing.T, report string) string {
	t.Helper()
	want := strings.NewReplacer(
		post, "\tat com.bank.Ledger.post(Ledger.java:40)\n",
		undo, "\tat com.bank.Ledger.undo(Ledger.java:50)\n",
	).Replace(report)
	start := time.Now()
	got := betweenPlainReports(t, open(t, ""), " 4:6:void undo():50:52 -> b\n", report)
	taken := time.Since(start)
	if got.Status != Restored || got.Text != want || taken > 10*time.Second {
		t.Errorf("got the status %q and %d bytes after %v, want every frame restored", got.Status, len(got.Text), taken)
	}
	return got.Key
}

func TestACaptureOfManyThreads(t *testing.T) {
	var lines string
	for _, text := range []string{"FATAL EXCEPTION: main\n", npe + "\n", post} {
		lines += logged("4242", "4242", "AndroidRuntime", text)
	}
	others := numbered(logged("4242", "9N", "AndroidRuntime", undo), 100_000)
	if key := expectAllRestored(t, reportIn("logcat", lines+others+others)); key != "0eca3ba6c67fd9831baf372a444f65fd" {
		t.Errorf("got the key %q, want that of the plain report", key)
	}
}

func TestAHangOfManyLocksAndThreads(t *testing.T) {
	thread := "----- pid 4242 at noon\n\"main\" tid=1\n" + post
	expectAllRestored(t, reportIn("hang", thread+strings.Repeat("\t- locked\n", 200_000)+post+strings.Repeat(thread, 100_000)))
}

// Each of the frame's readings repeats its prefix, which would make 1.2 GB.
func TestALongTagCostsMuchOnlyIfItIsTheApps(t *testing.T) {
	wide, tag := wideClass("N:N:void mN() -> a\n"), strings.Repeat("T", 600_000)
	expectTooLarge(t, open(t, ""), wide, reportIn("logcat", logged("4242", "4242", tag, wideFrame)))

	report := reportIn("logcat", logged("424", "4242", tag, wideFrame))
	got := betweenPlainReports(t, open(t, ""), wide, report)
	if got != (Event{Kind: Report, Status: Restored, Build: "1", Original: report, Text: report}) {
		t.Errorf("got the status %q and the key %q, want the report restored and unchanged", got.Status, got.Key)
	}
}

func TestACaptureThatIsTooLargeKeepsItsLoggedBuild(t *testing.T) {
	frames := strings.Repeat(logged("4242", "4242", "AndroidRuntime", wideFrame), 2000)
	report := reportWith("Format: logcat 4242\n" + frames + logged("4242", "4260", "Bank", "Build: 1"))
	expectTooLarge(t, open(t, ""), wideClass("N:N:void mN() -> a\n"), report)
}
