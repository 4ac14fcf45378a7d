const usual = "01-07 10:00:00.123  4242  4260 E AndroidRuntime: "

test "a prefix ends with the first colon and one space" {
  line = usual + each("", "\n", "a.b: short\n", "  at a.a()")
  writer = Writer { thread: "4260", tag: "AndroidRuntime" }
  expect Prefix.parse(line) == Prefix { size: usual.size, process: "4242", writer }
}

test "any digits, any level and any number of spaces will do" {
  level = each("V", "D", "I", "W", "E", "F")
  line = ["99-00", "77:88:99.000", "007", "0", level, "T: "].join(each(" ", "   "))
  writer = Writer { thread: "0", tag: "T" }
  expect Prefix.parse(line) == Prefix { size: line.size, process: "007", writer }
}

test "a tag keeps all but its padding" {
  tag = each("Bank", "My  Bank", "a:b", "Bank\t", "Zähler")
  line = usual.replace("AndroidRuntime", tag + each("", "    "))
  expect Prefix.parse(line)?.writer == Writer { thread: "4260", tag }
}

test "a line that's nearly logcat's has no prefix" {
  (right, wrong) = each(
    ("01-07", " 01-07"),
    ("01-07", "2027-01-07"),
    ("01-07", "1-07"),
    ("01-07", "01/07"),
    ("01-07", "0a-07"),
    (".123", ""),
    (".123", ".123456"),
    ("4242", ""),
    ("4242", "+4242"),
    ("4242", "1000 4242"),
    ("4260", "main"),
    ("  4260", "\t4260"),
    (" E ", " A "),
    (" E ", " e "),
    (" E ", " EF "),
    (" E ", " E/"),
    ("AndroidRuntime", ""),
    ("AndroidRuntime", "        "),
    (": ", ":\n"),
    (": ", ":\tat a.a()"),
  )
  expect Prefix.parse(usual.replace(right, wrong)) is none
}
