//go:build !race

package retrace

import (
	"bytes"
	"fmt"
	"strings"
	"testing"
)

// largeTable has about 3 KB for each class. A class has 20 methods with one short name, and each
// method has one inlined call.
func largeTable(classes int) []byte {
	var table bytes.Buffer
	for class := range classes {
		fmt.Fprintf(&table, "com.bank.feature.payments.Screen%d -> p.c%d:\n", class, class)
		fmt.Fprintf(&table, "# {\"id\":\"sourceFile\",\"fileName\":\"Screen%d.kt\"}\n", class)
		for line := 1; line <= 20; line++ {
			fmt.Fprintf(&table, "    %d:%d:long com.bank.core.Money.round(java.math.BigDecimal,int):7:7 -> a\n", line, line)
			fmt.Fprintf(&table, "    %d:%d:void step%d(android.content.Context,java.lang.String):%d -> a\n", line, line, line, 100+line)
		}
	}
	return table.Bytes()
}

// expectOutput runs a stream whose builds all have this table, and returns how many keys it had.
func expectOutput(t *testing.T, table []byte, input, want string) int {
	t.Helper()
	var output strings.Builder
	keys := map[string]bool{}
	load := func(string) ([]byte, error) { return table, nil }
	err := open(t, "").Run(strings.NewReader(input), load, func(event Event) error {
		output.WriteString(event.Text)
		keys[event.Key] = true
		return nil
	})
	expectError(t, err, nil)
	if output.String() != want {
		t.Errorf("the output has %d bytes, and differs from the %d expected", output.Len(), len(want))
	}
	return len(keys)
}

func TestManyReportsWithALargeMapping(t *testing.T) {
	const classes, reports, depth = 35_000, 50_000, 20
	var input, want strings.Builder
	for report := range reports {
		header := "=== crash report ===\nBuild: 1\njava.lang.IllegalStateException\n"
		input.WriteString(header)
		want.WriteString(header)
		for line := 1; line <= depth; line++ {
			class := (report + 1000*line) % classes
			fmt.Fprintf(&input, "\tat p.c%d.a(SourceFile:%d)\n", class, line)
			want.WriteString("\tat com.bank.core.Money.round(Money.java:7)\n")
			fmt.Fprintf(&want, "\tat com.bank.feature.payments.Screen%d.step%d(Screen%d.kt:%d)\n", class, line, class, 100+line)
		}
	}
	if keys := expectOutput(t, largeTable(classes), input.String(), want.String()); keys != classes {
		t.Errorf("got %d keys, want %d", keys, classes)
	}
}

func TestAVeryDeepStack(t *testing.T) {
	const header, depth = "=== crash report ===\nBuild: 1\n", 500_000
	expectOutput(t, tableOf("1"),
		header+strings.Repeat("\tat a.a(:1)\n", depth),
		header+strings.Repeat("\tat Build1.post(Build1.java:10)\n", depth))
}

func TestAVeryLongLine(t *testing.T) {
	line := strings.Repeat("x", 50<<20)
	expectOutput(t, tableOf("1"), line+crashIn("1"), line+restoredIn("1"))
}

func TestALineOfManyBeginMarkers(t *testing.T) {
	markers := strings.Repeat("=== crash report ===", 500_000)
	expectOutput(t, tableOf("1"), markers+crashIn("1"), markers+restoredIn("1"))
}

// Every method is marked, so a crash through any or all of them has the same key.
func TestAClassOfManyMarkedMethods(t *testing.T) {
	const header, methods = "=== crash report ===\nBuild: 1\n", 300_000
	table := bytes.NewBufferString("App -> a:\n")
	want := bytes.NewBufferString(header + "at App.m7(App.java:7)\n" + header)
	for i := range methods {
		fmt.Fprintf(table, " %d:%d:void m%d() -> a\n# {\"id\":\"com.android.tools.r8.synthesized\"}\n", i, i, i)
		fmt.Fprintf(want, "[%d of %d] at App.m%d(App.java)\n", i+1, methods, i)
	}
	input := header + "at a.a(:7)\n" + header + "at a.a()\n"
	if keys := expectOutput(t, table.Bytes(), input, want.String()); keys != 1 {
		t.Errorf("got %d keys, want 1", keys)
	}
}

// Method i calls only method i-1, so the one frame that has a line settles all the others.
func TestThousandsOfCandidatesInEveryFrame(t *testing.T) {
	const header, methods, depth = "=== crash report ===\nBuild: 1\n", 5000, 500
	table := bytes.NewBufferString("App -> a:\n")
	for i := range methods {
		fmt.Fprintf(table, " %d:%d:void m%d() -> a\n# {\"id\":\"calls\",\"methods\":[\"App.m%d\"]}\n", i, i, i, i-1)
	}
	want := header
	for i := range depth {
		want += fmt.Sprintf("at App.m%d(App.java)\n", i)
	}
	expectOutput(t, table.Bytes(),
		header+strings.Repeat("at a.a()\n", depth)+fmt.Sprintf("at a.a(:%d)\n", depth),
		want+fmt.Sprintf("at App.m%d(App.java:%d)\n", depth, depth))
}
