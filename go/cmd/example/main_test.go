package main

import (
	"os"
	"os/exec"
	"strings"
	"testing"
)

func TestTheReadmeShowsThisProgramAndWhatItPrints(t *testing.T) {
	must := func(contents []byte, err error) string {
		t.Helper()
		if err != nil {
			t.Fatal(err)
		}
		return string(contents)
	}
	readme := must(os.ReadFile("../../../README.md"))
	for _, block := range []string{
		"```go\n" + must(os.ReadFile("main.go")) + "```\n",
		"```\n" + must(exec.Command("go", "run", ".").Output()) + "```\n",
	} {
		if !strings.Contains(readme, block) {
			t.Errorf("README.md doesn't show this:\n%s", block)
		}
	}
}
