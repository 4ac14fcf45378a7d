const bank = """
  com.bank.Ledger$Book -> a.a:
      1:3:void post():40:42 -> a
      4:5:void com.bank.Money.check():7:8 -> a
      4:5:void post():43 -> a
  com.bank.Money -> a.b:
  # \{"id":"sourceFile","fileName":"Currency.kt"}
      long round() -> a
  com.bank.$Proxy1 -> a.c:
  com.bank.Ledger$Book$1 -> a.d:
  """

fn restored(body: [u8]) -> List<u8> {
  header = "Build: 1.0\n"
  text = restore(concat([header, body]), Mapping.parse("1.0", bank)).text
  text.strip_prefix(header) else panic("the header changed")
}

test "frames are restored, and the lines around them stay" {
  report = """
    a.b: no funds
      at a.a.a(SourceFile:5)
      at java.lang.Thread.run(Thread.java:1012)
      ... 3 more
    """
  expect restored(report).utf8() == """
    a.b: no funds
      at com.bank.Money.check(Currency.kt:8)
      at com.bank.Ledger$Book.post(Ledger.java:43)
      at java.lang.Thread.run(Thread.java:1012)
      ... 3 more
    """
}

test "every possible reading is shown and numbered" {
  expect restored("at a.a.a(Unknown Source)").utf8() == """
    [1 of 2] at com.bank.Ledger$Book.post(Ledger.java)
    [2 of 2] at com.bank.Money.check(Currency.kt)
    [2 of 2] at com.bank.Ledger$Book.post(Ledger.java)
    """
}

test "a frame keeps its indent, module and line ending" {
  expect restored("\tat app//a.a.a(:4) \r\n").utf8()
    == "\tat app//com.bank.Money.check(Currency.kt:7)\r\n"
      + "\tat app//com.bank.Ledger$Book.post(Ledger.java:43) \r\n"
}

test "a location that already makes sense is kept" {
  expect restored("at a.a.a(Ledger.kt:1)").utf8() == "at com.bank.Ledger$Book.post(Ledger.kt:40)"
  expect restored("at a.b.a(Native Method)").utf8() == "at com.bank.Money.round(Native Method)"
}

test "a file is named after its outermost class, unless the mapping names it" {
  expect restored("at a.a.a({each("Ledger", "Book.kt")}:1)").ends_with("(Ledger.java:40)")
  expect restored("at a.b.a(Money.java:1)").ends_with("(Currency.kt:1)")
  expect restored("at a.c.run()").utf8() == "at com.bank.$Proxy1.run($Proxy1.java)"
  expect restored("at a.d.run()").ends_with("(Ledger.java)")
}

test "bytes that aren't text pass through" {
  bytes: List<u8> = [0xff, 0, '\r', '\n', '\n', 0xc3]
  expect restored(bytes) == bytes
}
