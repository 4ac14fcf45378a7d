expect Frame.parse("\tat app//a.b.c(SourceFile:12) \r\n", :plain) == Frame {
  indent: "\t",
  module_prefix: "app//",
  class: "a.b",
  method: "c",
  file: "SourceFile",
  line: 12,
  ending: " \r\n",
}

test "a frame may lack its file or its line" {
  (location, file, line) = each<(Str, Str, LineNumber?)>(
    ("Unknown Source", "Unknown Source", none),
    ("Unknown Source:0", "Unknown Source", 0),
    ("SourceFile:-1", "SourceFile", none),
    (":4294967295", "", 4294967295),
    ("", "", none),
  )
  text = "at a.<init>({location})"
  frame = try Frame.parse(text, :plain)
  expect frame.method == "<init>" and frame.file == file and frame.line == line
}

test "text that only looks like a frame isn't one" {
  text = each(
    "",
    "\t... 3 more",
    "at noon (local time)",
    "at a.b(SourceFile:1) and later",
    "at a.b(SourceFile:1) (twice)",
    "failed at a.b(SourceFile:1)",
    "at a.b(SourceFile:1",
    "at a.b SourceFile:1)",
    "at a.b(see the note (below)",
    "at a.b(SourceFile:x)",
    "at a.b(SourceFile:4294967296)",
    "at b(SourceFile:1)",
    "at .b(SourceFile:1)",
    "at a.(SourceFile:1)",
  )
  expect Frame.parse(text, :plain) is none
}

expect Frame.parse(concat(["at a.b(", [0xff], ")"]), :plain) is none
