// Restores readable names and inlined calls in a stream of crash reports.
