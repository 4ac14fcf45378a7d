import ./report { restore }

// The second build renames everything, moves the lines, and no longer inlines `check`.
const tables = [
  """
    NoFunds -> e:
    Bank -> a:
        1:2:void check():7:8 -> a
        1:2:void post():40 -> a
        3:4:void undo():50:51 -> a
    """,
  """
    NoFunds -> f:
    Bank$$ExternalSyntheticLambda7 -> c:
    Bank -> b:
        1:2:void undo():60:61 -> x
        3:4:void check():17:18 -> x
        3:4:void post():45 -> x
        5:5:void check():17:17 -> y
        6:6:void post():45:45 -> z
    """,
]

// Takes a report's lines, with ";" between them.
fn summary_of(lines: Str, build: Size = 0) -> Summary {
  report = "Build: {build}\n" + lines.replace(";", "\n")
  restore(report, Mapping.parse("{build}", tables[build])).summary else panic("there's no key")
}

fn key_of(lines: Str, build: Size = 0) -> Text { summary_of(lines, build).key }

test "a key is the start of a hash that stored keys can rely on" {
  // This is the SHA-256 of [{"exception":"NoFunds","calls":["Bank.check","Bank.post"]}].
  expect key_of("e: 5 short;at a.a(:1)") == "f836d2cfa8c8f23d71aaa65bb62c2c03"
}

test "one crash has one key in both builds" {
  in_second_build = each(
    "f: 9 short;at b.x(:4)",
    "f;at b.y(:5);at b.z(:6)",
    "f;at java.util.List.get(List.java:1);at b.x(:3);at c.run(:0);at android.Looper.loop(:1)",
  )
  expect key_of(in_second_build, 1) == key_of("e: 5 short;at a.a(:1)")
}

test "an ambiguous frame's key doesn't depend on the order of the table" {
  expect key_of("e;at a.a()") == key_of("f;at b.x()", 1)
}

test "different crashes have different keys" {
  keys = [
    "e;at a.a(:1)",
    "e;at a.a(:3)",
    "e;at a.a()",
    "e;at a.a(:1);at a.a(:3)",
    "e;at a.a(:3);at a.a(:1)",
    "java.lang.Error;at a.a(:1)",
    "e;at a.a(:1);Caused by: java.io.IOException;at a.a(:3)",
    "e;at a.a(:1);Caused by: java.io.IOException;at a.a(:1)",
    "e;at a.a(:1);Caused by: java.lang.Error;at a.a(:1)",
    "e;at android.View.draw(:1)",
    "e;at android.View.layout(:1)",
  ].map(lines => key_of(lines))
  expect Set.of(keys).size == keys.size
}

test "only the top five calls count" {
  four_calls = "e;at a.a(:1);at a.a(:1)"
  expect key_of("{four_calls};at a.a(:3)") != key_of(four_calls)
  expect key_of("{four_calls};at a.a(:3);at a.a(:1)") == key_of("{four_calls};at a.a(:3)")
}

test "suppressed exceptions and other threads don't count" {
  crash = each("e;at a.a(:1)", "e;at a.a(:1);Caused by: e;\t... 1 more")
  rest = each("\tSuppressed: e;\tat a.a(:3);\tCaused by: e;\tat a.a(:3)", ";Thread 2:;at a.a(:3)")
  expect key_of("{crash};{rest}") == key_of(crash)
}

test "the exception is told from the headers before it" {
  line = each("e", "e: see a.B: c\r", `Exception in thread "pool: 1" e: x`, "e: two;lines")
  lines = "Device: Pixel;os.name: Linux;a: 7;Sent by com.bank.App;{line};at a.a(:1)"
  expect summary_of(lines).exception == "NoFunds"
}

expect summary_of("java.lang.Error: x;e: in the message;at a.a(:1)").exception == "java.lang.Error"
expect summary_of("Device: Pixel;os.name: Linux;at a.a(:1);e: too late").exception is none

test "a class outside the mapping has a package, a capital and no space" {
  (line, exception) = each<(Str, Text?)>(
    ("java.lang.AssertionError: x", "java.lang.AssertionError"),
    ("  java.util.zip.ZipException", "java.util.zip.ZipException"),
    ("Sent by com.bank.App", none),
    ("java.lang.error", none),
    ("Error: x", none),
    (`Exception in thread "main java.lang.Error`, none),
  )
  expect summary_of("{line};at a.a(:1)").exception == exception
}

test "a message that only looks like the end of a stack doesn't end it" {
  expect key_of("e: short;{each("... and so on", "needs 3 more")};at a.a(:1)")
    == key_of("e;at a.a(:1)")
}
