//go:build !race

package retrace

import (
	"errors"
	"fmt"
	"math"
	"strings"
	"testing"
)

// A shape describes a report whose frames are all in w.a, and a mapping of w.
type shape struct {
	// The mapping has 1+others entries, each with 1+inlined calls. Each call's name has its class's,
	// and both are padded with the filler.
	others, inlined, classPadding, methodPadding int
	filler                                       string
	isMarked                                     bool
	// If there are any, each frame calls an outline, and every position gives a reading of each entry.
	positions int

	// The report has 1+repeats frames. If each has a cause above it, they all count for the key.
	repeats, indent int
	hasCauses       bool
	format          string
}

// sizes gives the ways in which a shape can grow.
func (s *shape) sizes() map[string]*int {
	return map[string]*int{
		"others": &s.others, "inlined": &s.inlined, "class": &s.classPadding, "method": &s.methodPadding,
		"positions": &s.positions, "repeats": &s.repeats, "indent": &s.indent,
	}
}

// classes gives the shortest file and the longest source lines, which make the most text for a cost.
func (s shape) classes() string {
	var table strings.Builder
	fmt.Fprintf(&table, "W%s -> w:\n", strings.Repeat(s.filler, s.classPadding))
	table.WriteString(`# {"id":"sourceFile","fileName":""}` + "\n")
	padding := strings.Repeat(s.filler, s.methodPadding)
	for entry := range 1 + s.others {
		fmt.Fprintf(&table, "2:4000000000:void %s%x() -> a\n", padding, entry)
		if s.isMarked && entry == 0 {
			table.WriteString(`# {"id":"com.android.tools.r8.synthesized"}` + "\n")
		}
		table.WriteString(strings.Repeat("2:4000000000:void "+padding+"m():4000000000 -> a\n", s.inlined))
	}
	if s.positions > 0 {
		table.WriteString("1:1:void O.m() -> a\n" + `# {"id":"com.android.tools.r8.outlineCallsite","positions":{"0":2`)
		for position := 1; position < s.positions; position++ {
			fmt.Fprintf(&table, `,"%d":%d`, position, 3_000_000_000+position)
		}
		table.WriteString("}}\n")
	}
	return table.String()
}

func (s shape) report() string {
	prefix, location := "", ""
	if s.format == "logcat" {
		prefix = logged("4242", "1", "T", "")
	}
	if s.positions > 0 {
		location = ":1"
	}
	part := prefix + strings.Repeat(" ", s.indent) + "at w.a(" + location + ")\n"
	if s.hasCauses {
		part = prefix + "Caused by: w\n" + part
	}
	lines := strings.Repeat(part, 1+s.repeats)

	switch s.format {
	case "logcat":
		return reportIn(s.format, prefix+"FATAL EXCEPTION: main\n"+lines)
	case "hang":
		return reportIn(s.format, "----- pid 4242 at noon\n\"main\" tid=1\n"+lines)
	}
	return crashWith(lines)
}

// isTooLarge allows little memory, so that it needn't wait for a report to be restored.
func isTooLarge(t *testing.T, classes, report string) bool {
	r := open(t, report)
	defer r.Close()
	r.LimitReportMemory(32<<20 + 2*len(classes))
	expectError(t, r.Supply("1", []byte(classes)), nil)
	event, err := r.Next()
	if !errors.Is(err, ErrOutOfMemory) {
		expectError(t, err, nil)
	}
	return event.Status == TooLarge
}

// largest finds, to within 2%, the largest number that fits.
func largest(fits func(int) bool) int {
	within, beyond := 0, 1
	for fits(beyond) {
		within, beyond = beyond, 3*beyond
	}
	for beyond > within+1+within/50 {
		middle := max(within+1, int(math.Sqrt(float64(within*beyond))))
		if fits(middle) {
			within = middle
		} else {
			beyond = middle
		}
	}
	return within
}

// expectRestoredAtTheLimit raises one size as far as the limit on cost and a report of 1 MB allow.
func expectRestoredAtTheLimit(t *testing.T, s shape, growing string) {
	t.Helper()
	size := s.sizes()[growing]
	*size = largest(func(n int) bool {
		*size = n
		report := s.report()
		return len(report) <= 1<<20 && !isTooLarge(t, s.classes(), report)
	})
	t.Logf("the shape is %+v", s)
	if got := betweenPlainReports(t, open(t, ""), s.classes(), s.report()); got.Status != Restored {
		t.Errorf("got the status %q, want the report restored", got.Status)
	}
}

// These take the most memory for their cost. slow/limit.sh draws others.
func TestTheHungriestShapesFitInMemory(t *testing.T) {
	for name, c := range map[string]struct {
		shape
		growing string
	}{
		"labels":          {shape{others: 8, inlined: 12, positions: 120, methodPadding: 30, filler: "x", indent: 4}, "repeats"},
		"one wide frame":  {shape{others: 1999, positions: 1, methodPadding: 32, filler: "x", isMarked: true}, "positions"},
		"long names":      {shape{others: 256, positions: 1, methodPadding: 520, filler: "x", hasCauses: true}, "repeats"},
		"quotes in a key": {shape{others: 256, positions: 1, methodPadding: 95, filler: `"`, hasCauses: true}, "repeats"},
	} {
		t.Run(name, func(t *testing.T) { expectRestoredAtTheLimit(t, c.shape, c.growing) })
	}
}
