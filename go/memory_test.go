//go:build !race

package retrace

import (
	"fmt"
	"strings"
	"testing"
)

// tableOfRanges gives one short name 2,000 ranges, which belong to this many methods.
func tableOfRanges(methods int) string {
	table := "App -> a:\n"
	for line := range 2000 {
		table += fmt.Sprintf(" %d:%d:void m%d() -> a\n", line, line, line%methods)
	}
	return table
}

// waitingWith returns a Restorer whose next event is a report of these frames.
func waitingWith(t *testing.T, table, frames string) *Restorer {
	t.Helper()
	r := open(t, reportWith("Build: 1\n"+frames))
	expectError(t, r.Supply("1", []byte(table)), nil)
	return r
}

// Each of the frame's readings repeats its indent, which makes 1.2 GB.
func TestASmallUploadCannotTakeGigabytes(t *testing.T) {
	r := waitingWith(t, tableOfRanges(2000), strings.Repeat(" ", 600_000)+"at a.a()")
	_, err := r.Next()
	expectError(t, err, ErrOutOfMemory)
	expectError(t, r.Finish(), ErrClosed)
}

func TestTheLimitLeavesOutMappingsInputAndEarlierReports(t *testing.T) {
	const reports = 5000
	r := open(t, "")
	r.LimitReportMemory(256 << 10)
	expectNext(t, r, Event{Kind: NeedsInput})
	expectError(t, r.Push([]byte(strings.Repeat(crashIn("1"), reports))), nil)

	var output string
	load := func(build string) ([]byte, error) { return append(largeTable(1000), tableOf(build)...), nil }
	expectError(t, r.Run(strings.NewReader(""), load, appendTo(&output)), nil)
	if output != strings.Repeat(restoredIn("1"), reports) {
		t.Error("the reports weren't all restored")
	}
}
