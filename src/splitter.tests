const begin = "=== crash report ===\n"
const end = "=== end of report ===\n"

// Writes a report in brackets.
fn drain(edit splitter: Splitter) -> List<Text> {
  var pieces = List<Text>()
  while splitter.pop() is some(piece) {
    text = piece.bytes.utf8_lossy()
    pieces.push(if piece.is_report { "[{text}]" } else { text })
  }

  pieces
}

fn split(stream: Str, chunk_size: Size = 1000) -> List<Text> {
  var splitter = Splitter.new()
  for chunk in stream.bytes.chunks(chunk_size) { splitter.push(chunk) }
  splitter.finish()
  drain(edit splitter)
}

test "reports are told from the text around them, however the stream is cut" {
  stream = "é\n\n{begin}x\n{end}{end}last"
  expect split(stream, each(1..70)) == ["é\n", "\n", "[{begin}x\n{end}]", end, "last"]
}

test "a report with no end stops at the next one, or with the stream" {
  expect split("{begin}x\n{begin}y") == ["[{begin}x\n]", "[{begin}y]"]
}

test "a report that's cut off within a line doesn't swallow the next" {
  expect split("{begin}x\nat a.b(Sou{begin}y\n") == ["[{begin}x\nat a.b(Sou]", "[{begin}y\n]"]
}

test "an upload that breaks off just after its begin marker is a report of its own" {
  marker = begin.trim_end()
  expect split(" {marker}{marker}\r{begin}") == [" ", "[{marker}]", "[{marker}\r]", "[{begin}]"]
}

test "a marker with text after it isn't one" {
  quoted = "{begin.trim_end()} came next"
  expect split("{quoted}\n{quoted}{begin}") == ["{quoted}\n", quoted, "[{begin}]"]
}

test "markers may end in CR LF" {
  report = "{begin}x\n{end}".replace("\n", "\r\n")
  expect split("{report}y") == ["[{report}]", "y"]
}

test "a report is ready as soon as its end marker's line is complete" {
  var splitter = Splitter.new()
  splitter.push("{begin}x\n{end.trim_end()}")
  expect drain(edit splitter).is_empty()
  splitter.push("\n")
  expect drain(edit splitter) == ["[{begin}x\n{end}]"]
}

test "a new stream doesn't continue the last one's report" {
  var splitter = Splitter.new()
  splitter.push("{begin}x")
  splitter.finish()
  splitter.push("y\n")
  expect drain(edit splitter) == ["[{begin}x]", "y\n"]
}

expect split("").is_empty()
