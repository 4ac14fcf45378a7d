//go:build !race

// Tests of the limit on cost, which decides whether a report is restored or is too large.

package retrace

import (
	"fmt"
	"slices"
	"strings"
	"testing"
)

func TestACostlyReportLosesNoOthers(t *testing.T) {
	expectTooLarge(t, open(t, ""), wideClass("N:N:void mN() -> a\n"), crashWith(strings.Repeat(wideFrame, 15_000)))
}

// Each of the frame's readings repeats its indent, which would make 1.2 GB.
func TestASmallUploadCannotTakeGigabytes(t *testing.T) {
	report := crashWith(strings.Repeat(" ", 600_000) + "at w.a(Unknown Source)")
	expectTooLarge(t, open(t, ""), wideClass("N:N:void mN() -> a\n"), report)
}

// Each of the frame's readings repeats its prefix, which would make 1.2 GB.
func TestALongTagCostsMuchOnlyIfItIsTheApps(t *testing.T) {
	wide, tag := wideClass("N:N:void mN() -> a\n"), strings.Repeat("T", 600_000)
	expectTooLarge(t, open(t, ""), wide, reportIn("logcat", logged("4242", "4242", tag, wideFrame)))

	report := reportIn("logcat", logged("424", "4242", tag, wideFrame))
	got := betweenPlainReports(t, open(t, ""), wide, report)
	if got != (Event{Kind: Report, Status: Restored, Build: "1", Original: report, Text: report}) {
		t.Errorf("got the status %q and the key %q, want the report restored and unchanged", got.Status, got.Key)
	}
}

func TestACaptureThatIsTooLargeKeepsItsLoggedBuild(t *testing.T) {
	frames := strings.Repeat(logged("4242", "4242", "AndroidRuntime", wideFrame), 2000)
	report := reportWith("Format: logcat 4242\n" + frames + logged("4242", "4260", "Bank", "Build: 1"))
	expectTooLarge(t, open(t, ""), wideClass("N:N:void mN() -> a\n"), report)
}

func TestMillionsOfEmptyLinesAreTooLarge(t *testing.T) {
	expectTooLarge(t, open(t, ""), "", crashWith(strings.Repeat("\n", 3_520_000)))
}

// There's room for two mappings, so build 3 takes the place of build 2, and not of build 1.
func TestAReportThatIsTooLargeCountsAsAUseOfItsMapping(t *testing.T) {
	crash := func(build string) string {
		return reportWith("Build: " + build + "\n" + npe + "\n\tat a.a(SourceFile:1)")
	}
	tooLarge := reportWith("Build: 1" + strings.Repeat("\n", 2_200_000))
	input := crash("1") + crash("2") + tooLarge + crash("3") + crash("1") + crash("2")

	var asked []string
	var got []Status
	load := func(build string) ([]byte, error) {
		asked = append(asked, build)
		return []byte(ledger + undoEntry), nil
	}
	expectError(t, open(t, "").Run(strings.NewReader(input), load, func(event Event) error {
		got = append(got, event.Status)
		return nil
	}), nil)
	if want := []Status{Restored, Restored, TooLarge, Restored, Restored, Restored}; !slices.Equal(got, want) {
		t.Errorf("got the statuses %q, want %q", got, want)
	}
	if want := []string{"1", "2", "3", "2"}; !slices.Equal(asked, want) {
		t.Errorf("the builds %q were asked for, want %q", asked, want)
	}
}

func TestListsOfCallsCannotHoldUpTheStream(t *testing.T) {
	classes := wideClass("N:N:void m() -> a\n" + listOfCalls(50))
	expectTooLarge(t, open(t, ""), classes, crashWith(strings.Repeat(wideFrame, 10_000)))
}

func TestAStackOverflowKeepsAllItsReadings(t *testing.T) {
	report := crashWith(strings.Repeat(wideFrame, 1400))
	got := betweenPlainReports(t, open(t, ""), wideClass("N:N:void mN() -> a\n"), report)
	readings := numbered("\t[N of 2000] at com.bank.Wide.mN(Wide.java)\n", 2000)
	if got.Status != Restored || got.Text != crashWith(strings.Repeat(readings, 1400)) {
		t.Errorf("got the status %q and %d bytes, want every reading", got.Status, len(got.Text))
	}
}

// Each has an inlined call, and a list of calls.
func TestAMillionOrdinaryFramesAreRestored(t *testing.T) {
	report := crashWith(strings.Repeat("\tat p.c0.a(SourceFile:20)\n", 1_000_000))
	got := betweenPlainReports(t, open(t, ""), string(largeTable(1))+listOfCalls(50), report)
	calls := "\tat com.bank.core.Money.round(Money.java:7)\n\tat com.bank.feature.payments.Screen0.step20(Screen0.kt:120)\n"
	if got.Status != Restored || got.Text != crashWith(strings.Repeat(calls, 1_000_000)) {
		t.Errorf("got the status %q and %d bytes, want every frame restored", got.Status, len(got.Text))
	}
}

func TestNoStageOfRestoringGrowsWithoutLimit(t *testing.T) {
	for stage, s := range swellings() {
		t.Run(stage, func(t *testing.T) {
			r := open(t, "")
			r.LimitReportMemory(32 << 20) // Finding that it's too large mustn't be costly either.
			classes, report := s.grow(s.partsInAMegabyte())
			expectTooLarge(t, r, classes, report)
		})
	}
}

// A frame of w.a with no line has 200 readings of ten calls each.
func TestShortFramesOfManyInlinedCallsLoseNoOtherReports(t *testing.T) {
	var calls string
	for letter := 'a'; letter <= 'j'; letter++ {
		calls += fmt.Sprintf("N:N:void %cN():7 -> a\n", letter)
	}
	classes := "com.bank.PayScreen -> w:\n" + numbered(calls, 200)
	for _, frames := range []int{2000, 2200, 2300, 2400, 2450} {
		t.Run(fmt.Sprint(frames), func(t *testing.T) {
			report := crashWith(strings.Repeat("\tat w.a()\n", frames))
			got := betweenPlainReports(t, open(t, ""), classes, report)
			if got.Status != Restored && (got.Status != TooLarge || got.Text != report) {
				t.Errorf("got the status %q, want the report restored, or unchanged and too large", got.Status)
			}
		})
	}
}

// These take the most memory for their cost. slow/limit.sh draws others.
func TestTheHungriestShapesFitInMemory(t *testing.T) {
	for name, c := range map[string]struct {
		shape
		size string
	}{
		"labels":          {shape{others: 8, inlined: 12, positions: 120, methodPadding: 30, filler: "x", indent: 4}, "repeats"},
		"one wide frame":  {shape{others: 1999, positions: 1, methodPadding: 32, filler: "x", isMarked: true}, "positions"},
		"long names":      {shape{others: 256, positions: 1, methodPadding: 520, filler: "x", hasCauses: true}, "repeats"},
		"quotes in a key": {shape{others: 256, positions: 1, methodPadding: 95, filler: `"`, hasCauses: true}, "repeats"},
	} {
		t.Run(name, func(t *testing.T) { restoreAtTheLimit(t, c.shape.growing(c.size), megabyte) })
	}
}
