//go:build !race

// Tests of large streams, reports and mappings that come out in full.

package retrace

import (
	"bytes"
	"fmt"
	"strings"
	"testing"
)

func TestManyReportsWithALargeMapping(t *testing.T) {
	const classes, reports, depth = 35_000, 50_000, 20
	var input, want strings.Builder
	for report := range reports {
		header := "=== crash report ===\nBuild: 1\njava.lang.IllegalStateException\n"
		input.WriteString(header)
		want.WriteString(header)
		for line := 1; line <= depth; line++ {
			class := (report + 1000*line) % classes
			fmt.Fprintf(&input, "\tat p.c%d.a(SourceFile:%d)\n", class, line)
			want.WriteString("\tat com.bank.core.Money.round(Money.java:7)\n")
			fmt.Fprintf(&want, "\tat com.bank.feature.payments.Screen%d.step%d(Screen%d.kt:%d)\n", class, line, class, 100+line)
		}
	}
	if keys := expectOutput(t, largeTable(classes), input.String(), want.String()); keys != classes {
		t.Errorf("got %d keys, want %d", keys, classes)
	}
}

func TestAVeryDeepStack(t *testing.T) {
	const header, depth = "=== crash report ===\nBuild: 1\n", 500_000
	expectOutput(t, tableOf("1"),
		header+strings.Repeat("\tat a.a(:1)\n", depth),
		header+strings.Repeat("\tat Build1.post(Build1.java:10)\n", depth))
}

func TestAVeryLongLine(t *testing.T) {
	line := strings.Repeat("x", 50<<20)
	expectOutput(t, tableOf("1"), line+crashIn("1"), line+restoredIn("1"))
}

func TestALineOfManyBeginMarkers(t *testing.T) {
	markers := strings.Repeat("=== crash report ===", 500_000)
	expectOutput(t, tableOf("1"), markers+crashIn("1"), markers+restoredIn("1"))
}

// Every method is marked, so a crash through any or all of them has the same key.
func TestAClassOfManyMarkedMethods(t *testing.T) {
	const header, methods = "=== crash report ===\nBuild: 1\n", 300_000
	table := bytes.NewBufferString("App -> a:\n")
	want := bytes.NewBufferString(header + "at App.m7(App.java:7)\n" + header)
	for i := range methods {
		fmt.Fprintf(table, " %d:%d:void m%d() -> a\n# {\"id\":\"com.android.tools.r8.synthesized\"}\n", i, i, i)
		fmt.Fprintf(want, "[%d of %d] at App.m%d(App.java)\n", i+1, methods, i)
	}
	input := header + "at a.a(:7)\n" + header + "at a.a()\n"
	if keys := expectOutput(t, table.Bytes(), input, want.String()); keys != 1 {
		t.Errorf("got %d keys, want 1", keys)
	}
}

// Method i calls only method i-1, so the one frame that has a line settles all the others.
func TestThousandsOfCandidatesInEveryFrame(t *testing.T) {
	const header, methods, depth = "=== crash report ===\nBuild: 1\n", 5000, 500
	table := bytes.NewBufferString("App -> a:\n")
	for i := range methods {
		fmt.Fprintf(table, " %d:%d:void m%d() -> a\n# {\"id\":\"calls\",\"methods\":[\"App.m%d\"]}\n", i, i, i, i-1)
	}
	want := header
	for i := range depth {
		want += fmt.Sprintf("at App.m%d(App.java)\n", i)
	}
	expectOutput(t, table.Bytes(),
		header+strings.Repeat("at a.a()\n", depth)+fmt.Sprintf("at a.a(:%d)\n", depth),
		want+fmt.Sprintf("at App.m%d(App.java:%d)\n", depth, depth))
}

func TestACaptureOfManyThreads(t *testing.T) {
	var lines string
	for _, text := range []string{"FATAL EXCEPTION: main\n", npe + "\n", post} {
		lines += logged("4242", "4242", "AndroidRuntime", text)
	}
	others := numbered(logged("4242", "9N", "AndroidRuntime", undo), 100_000)
	if key := expectAllRestored(t, reportIn("logcat", lines+others+others)); key != plainKey {
		t.Errorf("got the key %q, want that of the plain report", key)
	}
}

func TestAHangOfManyLocksAndThreads(t *testing.T) {
	thread := "----- pid 4242 at noon\n\"main\" tid=1\n" + post
	expectAllRestored(t, reportIn("hang", thread+strings.Repeat("\t- locked\n", 200_000)+post+strings.Repeat(thread, 100_000)))
}
