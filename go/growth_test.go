//go:build !race

// Reports that grow until they reach the limit on cost. A test takes a growth, and there are two
// ways to make one:
//
//   - If restoring gets a new kind of work, add a line to swellings. The tests then show that the
//     cost counts that work at all, and that it's quick just within the limit.
//   - If a mix of sizes takes much memory for its cost, describe it as a shape, and add it to
//     TestTheHungriestShapesFitInMemory. Shapes can be drawn at random, and their mappings can grow.

package retrace

import (
	"errors"
	"fmt"
	"math"
	"strings"
	"testing"
	"time"
)

// A growth gives a mapping's classes and a report, which costs more as n rises.
type growth func(n int) (classes, report string)

// A swelling is a report that repeats one part, with a mapping that stays as it is.
type swelling struct{ classes, before, part, after string }

// grow is the swelling's growth.
func (s swelling) grow(parts int) (classes, report string) {
	return s.classes, crashWith(s.before + strings.Repeat(s.part, parts) + s.after)
}

func (s swelling) partsInAMegabyte() int { return 1_000_000 / len(s.part) }

// swellings has one for each kind of work in restoring. Several never have a large text.
func swellings() map[string]swelling {
	wide, long := wideClass("N:N:void mN() -> a\n"), strings.Repeat("x", 20_000)
	callOfOutline := func(position string, count int) string {
		return "5000:5000:void pay() -> a\n" + `# {"id":"com.android.tools.r8.outlineCallsite","positions":{` +
			numbered(position+",", count) + `"0":1}}` + "\n"
	}
	return map[string]swelling{
		"search":         {classes: "W -> w:\n" + numbered("N:N:void m() -> a\n", 100_000), part: "at w.a(:1)\n"},
		"candidates":     {classes: wideClass("N:N:void m() -> a\n"), part: "at w.a()\n"},
		"readings":       {classes: wide, part: "at w.a()\n"},
		"marks":          {classes: wide + `# {"id":"com.android.tools.r8.synthesized"}`, part: "at w.a()\n"},
		"outlines":       {classes: wide + callOfOutline(`"N":N`, 2000), part: "at w.a(:5000)\n"},
		"stray outlines": {classes: wide + callOfOutline(`"N":0`, 200), part: "at w.a(:5000)\n"},
		"inlined calls":  {classes: wideClass("1:1:void post():7 -> a\n"), part: "at w.a(:1)\n"},
		"lists of calls": {classes: wide + "void m() -> b\n" + listOfCalls(100_000), part: "at w.b()\n", after: wideFrame},
		"indent":         {classes: wide, part: " ", after: wideFrame},
		"module":         {classes: wide, before: "at ", part: "x", after: "/w.a()"},
		"frame's file":   {classes: wide, before: "at w.a(Wide.", part: "x", after: ")"},
		"mapping's file": {classes: wide + `# {"id":"sourceFile","fileName":"` + long + `"}`, part: "at w.a(:1)\n"},
		"class's name":   {classes: long + " -> w:\n", part: "at w.a()\n"},
		"causes":         {classes: long + " -> w:\n", part: "Caused by: w\n"},
		"names in a key": {classes: "W -> w:\nvoid " + long + "() -> a\n", part: "Caused by: w\nat w.a()\n"},
		"sets in a key":  {classes: wide, part: "Caused by: w\nat w.a()\n"},
	}
}

// A shape describes a report whose frames are all in w.a, and a mapping of w.
type shape struct {
	// The mapping has 1+others entries, each with 1+inlined calls. Each call's name has its class's,
	// and both are padded with the filler.
	others, inlined, classPadding, methodPadding int
	filler                                       string
	isMarked                                     bool
	// If there are any, each frame calls an outline, and every position gives a reading of each entry.
	positions int

	// The report has 1+repeats frames. If each has a cause above it, they all count for the key.
	repeats, indent int
	hasCauses       bool
	format          string
}

// sizes gives the ways in which a shape can grow.
func (s *shape) sizes() map[string]*int {
	return map[string]*int{
		"others": &s.others, "inlined": &s.inlined, "class": &s.classPadding, "method": &s.methodPadding,
		"positions": &s.positions, "repeats": &s.repeats, "indent": &s.indent,
	}
}

// growing returns the growth that sets one of those sizes.
func (s shape) growing(size string) growth {
	return func(n int) (classes, report string) {
		*s.sizes()[size] = n
		return s.classes(), s.report()
	}
}

// classes gives the shortest file and the longest source lines, which make the most text for a cost.
func (s shape) classes() string {
	var table strings.Builder
	fmt.Fprintf(&table, "W%s -> w:\n", strings.Repeat(s.filler, s.classPadding))
	table.WriteString(`# {"id":"sourceFile","fileName":""}` + "\n")
	padding := strings.Repeat(s.filler, s.methodPadding)
	for entry := range 1 + s.others {
		fmt.Fprintf(&table, "2:4000000000:void %s%x() -> a\n", padding, entry)
		if s.isMarked && entry == 0 {
			table.WriteString(`# {"id":"com.android.tools.r8.synthesized"}` + "\n")
		}
		table.WriteString(strings.Repeat("2:4000000000:void "+padding+"m():4000000000 -> a\n", s.inlined))
	}
	if s.positions > 0 {
		table.WriteString("1:1:void O.m() -> a\n" + `# {"id":"com.android.tools.r8.outlineCallsite","positions":{"0":2`)
		for position := 1; position < s.positions; position++ {
			fmt.Fprintf(&table, `,"%d":%d`, position, 3_000_000_000+position)
		}
		table.WriteString("}}\n")
	}
	return table.String()
}

func (s shape) report() string {
	prefix, location := "", ""
	if s.format == "logcat" {
		prefix = logged("4242", "1", "T", "")
	}
	if s.positions > 0 {
		location = ":1"
	}
	part := prefix + strings.Repeat(" ", s.indent) + "at w.a(" + location + ")\n"
	if s.hasCauses {
		part = prefix + "Caused by: w\n" + part
	}
	lines := strings.Repeat(part, 1+s.repeats)

	switch s.format {
	case "logcat":
		return reportIn(s.format, prefix+"FATAL EXCEPTION: main\n"+lines)
	case "hang":
		return reportIn(s.format, "----- pid 4242 at noon\n\"main\" tid=1\n"+lines)
	}
	return crashWith(lines)
}

// isTooLarge allows little memory, so that it needn't wait for a report to be restored.
func isTooLarge(t *testing.T, classes, report string) bool {
	r := open(t, report)
	defer r.Close()
	r.LimitReportMemory(32<<20 + 2*len(classes))
	expectError(t, r.Supply("1", []byte(classes)), nil)
	event, err := r.Next()
	if !errors.Is(err, ErrOutOfMemory) {
		expectError(t, err, nil)
	}
	return event.Status == TooLarge
}

// largest finds, to within 2%, the largest number that fits.
func largest(fits func(int) bool) int {
	within, beyond := 0, 1
	for fits(beyond) {
		within, beyond = beyond, 3*beyond
	}
	for beyond > within+1+within/50 {
		middle := max(within+1, int(math.Sqrt(float64(within*beyond))))
		if fits(middle) {
			within = middle
		} else {
			beyond = middle
		}
	}
	return within
}

// README.md says that a report of this size fits in the default limit on memory.
const megabyte = 1 << 20

// restoreAtTheLimit grows a report as far as the limit on cost and maxBytes allow, and expects it
// to be restored. It returns how far the report grew, and how long it took to restore.
func restoreAtTheLimit(t *testing.T, grow growth, maxBytes int) (int, time.Duration) {
	t.Helper()
	n := largest(func(n int) bool {
		classes, report := grow(n)
		return len(report) <= maxBytes && !isTooLarge(t, classes, report)
	})
	t.Logf("it grew to %d", n)

	start := time.Now()
	classes, report := grow(n)
	if got := betweenPlainReports(t, open(t, ""), classes, report); got.Status != Restored {
		t.Errorf("got the status %q, want the report restored", got.Status)
	}
	return n, time.Since(start)
}
