// Command retrace restores the crash reports on standard input, with the mappings in a folder.
// It writes the restored stream to standard output, and a line about each report to standard error.
package main

import (
	"fmt"
	"io"
	"os"
	"path/filepath"
	"strings"

	"retrace"
)

const maxMappings = 8

func main() {
	if len(os.Args) != 2 {
		fmt.Fprintln(os.Stderr, "usage: retrace FOLDER < REPORTS, where FOLDER has a BUILD.txt for each build")
		os.Exit(2)
	}
	if err := run(os.Args[1], os.Stdin, os.Stdout, os.Stderr); err != nil {
		fmt.Fprintln(os.Stderr, err)
		os.Exit(1)
	}
}

func run(folder string, input io.Reader, output, log io.Writer) error {
	load, err := loaderFor(folder)
	if err != nil {
		return err
	}
	restorer, err := retrace.New(maxMappings)
	if err != nil {
		return err
	}
	defer restorer.Close()

	return restorer.Run(input, load, func(event retrace.Event) error {
		_, err := io.WriteString(output, event.Text)
		if err == nil && event.Kind == retrace.Report {
			_, err = fmt.Fprintf(log, "%s: build=%q key=%q exception=%q\n",
				event.Status, event.Build, event.Key, event.Exception)
		}
		return err
	})
}

// loaderFor looks builds up in a listing of the folder. A build's name comes from the report, so
// it's never made into a path.
func loaderFor(folder string) (retrace.Loader, error) {
	files, err := os.ReadDir(folder)
	if err != nil {
		return nil, err
	}
	paths := map[string]string{}
	for _, file := range files {
		if build, isMapping := strings.CutSuffix(file.Name(), ".txt"); isMapping {
			paths[build] = filepath.Join(folder, file.Name())
		}
	}

	return func(build string) ([]byte, error) {
		path, exists := paths[build]
		if !exists {
			return nil, retrace.ErrNoMapping
		}
		return os.ReadFile(path)
	}, nil
}
