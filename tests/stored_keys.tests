// Keys that a backend may have stored. Each was worked out with sha256sum from the JSON above it,
// so these also notice a change in how std writes JSON. Change one only if the owner asks for that.

import ./helpers/uploads { plain, upload }

const contents = """
  NoFundsException -> e:
  Bank -> a:
      1:1:void post():7 -> a
      2:2:void check():8 -> a
      2:2:void undo():9 -> a
      void zähle"<\\/>&😀() -> b
  """

// Takes a report's lines, with ";" between them.
fn key_of(lines: Str) -> Text? { plain([lines.replace(";", "\n")], contents).key }

// [{"calls":[]}]
expect key_of("") == "7c2c39af366c2ec1dcc7071950627715"

// [{"calls":["Bank.post"]},{"calls":[]}]
expect key_of("at a.a(:1);Caused by: unknown") == "3af411916b81b77d8e8d97c1de4f712e"

// [{"exception":"NoFundsException","calls":["Bank.post"]},{"exception":"x.Y","calls":["x.Z.run"]}]
expect key_of("e;at a.a(:1);Caused by: x.Y;at x.Z.run()") == "5bffb2f4c904ec60828c36607ce55e4d"

// [{"calls":["Bank.check Bank.undo|Bank.post"]}]
expect key_of("at a.a()") == "aea3f4da693273f8b155ea1dee6df270"

// [{"calls":["Bank.<init>"]}]
expect key_of("at app//a.<init>(:3)") == "88dfbdaff96ed8b92b30f2017ac4a802"

// [{"calls":["x.Z.run"]}]
expect key_of("at java.base@17/x.Z.run()") == "ab7f769dd5b680ec39cab2c277a6f30b"

// [{"calls":["Bank.zähle\"<\\/>&😀"]}]
expect key_of("at a.b()") == "ae3ecf0c7f3165fba4a1bbf9dbc368d2"

fn hang_key_of(frames: Str) -> Text? {
  header = "Format: hang 1\nBuild: 1\n----- pid 1 at noon\n\"main\" tid=1"
  upload(header, [frames.replace(";", "\n")], contents).key
}

// {"main_thread":[]}
expect hang_key_of("") == "99c6b59f96967b2b8d5093dc37d1d5f9"

// {"main_thread":["Bank.post","Bank.check","Bank.undo"]}
expect hang_key_of("at a.a(:1);at a.a(:2)") == "ecf0b67562372b109174cba37d4702b3"

test "a class that a mapping leaves out doesn't count, though it reads the same" {
  expect key_of("e;at Bank.post(Bank.java:7);at a.a(:2)") == key_of("e;at a.a(:2)")
}
