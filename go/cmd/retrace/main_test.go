package main

import (
	"os"
	"strings"
	"testing"
)

const sample = "../../../sample/"

func readSample(t *testing.T, name string) string {
	t.Helper()
	contents, err := os.ReadFile(sample + name)
	if err != nil {
		t.Fatal(err)
	}
	return string(contents)
}

// restore returns what the command prints, with its output and its log interleaved.
func restore(t *testing.T, input string) string {
	t.Helper()
	var printed strings.Builder
	if err := run(sample+"mappings", strings.NewReader(input), &printed, &printed); err != nil {
		t.Fatal(err)
	}
	return printed.String()
}

func TestTheSampleIsRestored(t *testing.T) {
	if got := restore(t, readSample(t, "reports.txt")); got != readSample(t, "restored.txt") {
		t.Errorf("this isn't what restored.txt has:\n%s", got)
	}
}

func TestTheReadmeShowsWhatEachFormatsSamplePrints(t *testing.T) {
	readme := readSample(t, "../README.md")
	for _, name := range []string{"capture.txt", "logged_build.txt", "hang.txt"} {
		input := readSample(t, name)
		for _, block := range []string{input, restore(t, input)} {
			if !strings.Contains(readme, "```\n"+block+"```\n") {
				t.Errorf("README.md doesn't show this:\n%s", block)
			}
		}
	}
}

func TestABuildCannotNameAPath(t *testing.T) {
	report := "=== crash report ===\nBuild: ../mappings/4.1.0\n\tat a.a.a(:1)\n"
	if got := restore(t, report); !strings.HasPrefix(got, report+"mapping skipped") {
		t.Errorf("got %q", got)
	}
}
