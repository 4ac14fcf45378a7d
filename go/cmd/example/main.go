// Command example restores one report, with a mapping that it has in memory.
package main

import (
	"fmt"
	"log"
	"strings"

	"retrace"
)

const mapping = `com.bank.NoFundsException -> a.b:
com.bank.Ledger -> a.a:
    1:3:void post():40:42 -> a
`

const reports = `=== crash report ===
Build: 4.1.0
a.b: 120.00 short
    at a.a.a(SourceFile:2)
=== end of report ===
`

func load(build string) ([]byte, error) {
	if build != "4.1.0" {
		return nil, retrace.ErrNoMapping // The report then passes through unchanged.
	}
	return []byte(mapping), nil
}

func show(event retrace.Event) error {
	fmt.Print(event.Text)
	if event.Kind == retrace.Report {
		fmt.Println(event.Status, event.Key, event.Exception)
	}
	return nil
}

func main() {
	restorer, err := retrace.New(8) // It keeps the 8 mappings that were used last.
	if err != nil {
		log.Fatal(err)
	}
	defer restorer.Close()

	if err := restorer.Run(strings.NewReader(reports), load, show); err != nil {
		log.Fatal(err)
	}
}
