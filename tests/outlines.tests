// A mapping marks one range of an outline, and the mark holds for the whole method.

import ./helpers/host { end }
import ./helpers/uploads { plain }

const contents = """
  Outlines -> b:
      1:1:void outline():0 -> a
      2:2:void outline():1 -> a
      # \{"id":"com.android.tools.r8.outline"}
      3:3:void round():7:7 -> a
      3:3:void outline():2 -> a
      1:1:void other():0 -> b
      # \{"id":"com.android.tools.r8.outline"}
      2:2:void other():0:0 -> b
      2:2:void plain():8 -> b
  App -> a:
      4:4:void pay():10 -> a
      5:5:void check():20:20 -> a
      5:5:void pay():11 -> a
      9:9:void pay():0 -> a
      # \{"id":"com.android.tools.r8.outlineCallsite","positions":\{"2":4,"3":5}}
      void confirm() -> b
      # \{"id":"calls","methods":[]}
      void cancel() -> b
  """

fn restored(frames: Str) -> Text { plain([frames], contents).text.utf8_lossy() }

test "any code can call any range of an outline" {
  expect restored("at b.a(:{each(1, 2, 3)})\nat a.b()")
    .ends_with("[1 of 2] at App.confirm(App.java)\n[2 of 2] at App.cancel(App.java)\n{end}")
}

test "an outline's line narrows its caller even where a call was inlined" {
  expect restored("at b.a(:3)\nat a.a(:9)")
    .ends_with("\nat App.check(App.java:20)\nat App.pay(App.java:11)\n{end}")
}

test "a method into which an outline was inlined doesn't narrow its caller" {
  text = restored("at b.b(:2)\nat a.a(:9)")
  expect text.contains("App.pay(App.java:10)") and text.contains("App.check(App.java:20)")
}
