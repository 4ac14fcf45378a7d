// The methods that a compiler adds stay in a report's text, and out of its key.

import ./helpers/host { end }
import ./helpers/uploads { plain }

const mark = `# {"id":"com.android.tools.r8.synthesized"}`

const this_build = """
  com.bank.Ledger -> a.a:
      1:3:void post(long):40:42 -> a
      1:1:void access$000(long):12:12 -> b
      1:1:void post(java.lang.Object):0:0 -> c
        {mark}
      1:1:void accessAccount():80:80 -> d
  com.bank.Job -> a.m:
      1:1:void a.m.run():0:0 -> run
        {mark}
      2:2:void com.bank.Ledger.post(long):41:41 -> run
      2:2:void a.m.run():0 -> run
  """

// In the next build, the compiler gave its own methods other names.
const next_build = this_build.replace("access$000", "access$100").replace("a.m", "a.q")

const error = "java.lang.Error"
const post = "\tat a.a.a(SourceFile:2)"
const key_of_post = "b8414361578170498d56d5275f6a7b5f"

test "an accessor's number doesn't split a key" {
  expect plain([error, post], this_build).key == key_of_post

  (contents, accessor) = each((this_build, "access$000"), (next_build, "access$100"))
  report = plain([error, post, "\tat a.a.b(SourceFile:1)"], contents)
  expect report.key == key_of_post
  expect report.text.contains("at com.bank.Ledger.{accessor}(Ledger.java:12)")
}

test "a marked method's name doesn't split a key, and what was inlined into it counts" {
  report = plain([error, "\tat a.m.run(SourceFile:2)"], this_build)
  expect report.key == key_of_post
  expect report.text.contains("at com.bank.Ledger.post(Ledger.java:41)\n\tat a.m.run(m.java:0)")
  expect plain([error, "\tat a.q.run(SourceFile:2)"], next_build).key == key_of_post
}

test "each kind of name that the compiler makes up is left out" {
  name = each(
    "App$$ExternalSyntheticOutline0.m",
    "App$$InternalSyntheticLambda$1$9f$0.run",
    "App$$Lambda$1.run",
    "App.$r8$lambda$Xy",
    "App.-$$Nest$mpost",
  )
  report = plain([error, post, "\tat z.z()"], "{this_build}\nApp -> z:\nvoid {name}() -> z")
  expect report.key == key_of_post and report.text.contains("at {name}(")
}

test "a marked method's overload counts" {
  expect plain([error, post, "\tat a.a.c(SourceFile:1)"], this_build).key == key_of_post
}

test "a method that only starts like an accessor counts" {
  expect plain([error, post, "\tat a.a.d(SourceFile:1)"], this_build).key
    == "8cabfda96de17346c988b782b9011f7b"
}

test "the compiler's methods use up none of the five calls" {
  added = "\tat a.a.b(SourceFile:1)\n\tat a.a.c(SourceFile:1)\n\tat a.a.access$200(SourceFile:1)\n"
  expect plain([error] + List.filled(5, added + post), this_build).key
    == plain([error] + List.filled(5, post), this_build).key
}

test "an accessor doesn't count in a stack of unmapped classes either" {
  draw = "\tat android.View.draw(View.java:1)"
  expect plain([error, draw, "\tat android.View.access$800(View.java:2)"], this_build).key
    == plain([error, draw], this_build).key
}

test "a reading that a marked and an unmarked method share is shown once, and counts" {
  marked = "void post(java.lang.Object) -> a\n{mark}\n"
  unmarked = "void post(long) -> a\n"
  report =
    plain([error, post], "com.bank.Ledger -> a.a:\n" + each(marked + unmarked, unmarked + marked))
  expect report.text.ends_with("Error\n\tat com.bank.Ledger.post(Ledger.java:2)\n{end}")
  expect report.key == key_of_post
}

test "a line that a marked overload shares doesn't change a key" {
  contents = this_build.replace("-> c", "-> a")
  expect plain([error, "\tat a.a.a({each("", ":1", ":2")})"], contents).key == key_of_post
}

test "stored keys hold for a lambda that's one of several readings, or in an unmapped class" {
  contents = "App -> a:\nvoid post() -> a\nvoid $r8$lambda$x() -> a"
  expect plain([error, "at a.a()"], contents).key == "093638345392b78b8ee2bea49d651cce"
  expect plain([error, "at View$$Lambda$1.run()"], contents).key
    == "24742a2edaa8d8d14e75515fcaecd132"
}

test "a lambda's number doesn't split a key in a stack of unmapped classes" {
  below = "\tat x.Y.w(Y.java:1)"
  lambda = "\tat x.Y$$Lambda${each("1", "2", "2/0x0000000800c03000")}.run(Unknown Source)"
  report = plain([error, lambda, below], this_build)
  expect report.key == plain([error, below], this_build).key
  expect report.text == report.original
}
