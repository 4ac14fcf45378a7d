// Compares the names that are shown with those found by trying every way to read a stack.

import ../retrace { Restorer }

type Number = Int where 1 <= it <= 3
type Depth = Int where 1 <= it <= 4

// Every method has the same short name. Method i of a list is called App.m{i}.
data Method {
  first: Number,
  extra_lines: Int where 0 <= it <= 1,
  has_inlined: Bool,
  calls: [Bool; 4]?,
}

fn table_of(methods: [Method]) -> Text {
  var contents = "App -> a:\n"
  for i, method in methods {
    last = method.first + method.extra_lines
    contents.add(" int field -> a\n")  // This keeps two methods with one range from being a chain.
    if method.has_inlined {
      contents.add(" {method.first}:{last}:void inlined{i}():50 -> a\n")
    }

    contents.add(" {method.first}:{last}:void m{i}():{i + 10} -> a\n")
    if method.calls is some(calls) {
      names = [0, 1, 2, 3].filter(k => calls[k]).map(k => "\"App.m{k}\"")
      contents.add("# \{\"id\":\"calls\",\"methods\":[{names.join(",")}]}\n")
    }
  }

  contents
}

fn holds(method: Method, line: Number?) -> Bool {
  line is some(n) and method.first <= n <= method.first + method.extra_lines
}

// Lists every choice of one method for each frame that the frames' lines allow.
fn all_choices(methods: [Method], stack: [Number?]) -> List<List<Int>> {
  var choices: List<List<Int>> = [[]]
  for line in stack {
    is_placed = methods.any(method => holds(method, line))
    allowed = [0, 1, 2, 3].filter(i => not is_placed or holds(methods[i], line))
    choices = choices.flat_map(choice => allowed.map(i => choice + [i]))
  }

  choices
}

fn is_consistent(choice: [Int], methods: [Method]) -> Bool {
  for i in 1..choice.size {
    if methods[choice[i]].calls is some(calls) and not calls[choice[i - 1]] { return false }
  }

  true
}

fn expected_lines(methods: [Method], stack: [Number?]) -> List<Text> {
  all = all_choices(methods, stack)
  consistent = all.filter(choice => is_consistent(choice, methods))
  choices = if consistent.is_empty() { all } else { consistent }

  var lines = List<Text>()
  for at, line in stack {
    shown = [0, 1, 2, 3].filter(i => choices.any(choice => choice[at] == i))
    for position, i in shown {
      label = if shown.size > 1 { "[{position + 1} of {shown.size}] " } else { "" }
      (inner, outer) = if holds(methods[i], line) { (":50", ":{i + 10}") } else { ("", "") }
      if methods[i].has_inlined { lines.push("{label}at App.inlined{i}(App.java{inner})") }
      lines.push("{label}at App.m{i}(App.java{outer})")
    }
  }

  lines
}

test "just the possible names are shown" (methods: [Method; 4], stack: [Number?; 4], depth: Depth) {
  var restorer = Restorer.new(1)
  restorer.push("=== crash report ===\nBuild: 1\n")
  for line in stack[..depth] {
    restorer.push(if line is some(n) { "at a.a(:{n})\n" } else { "at a.a()\n" })
  }

  restorer.finish()
  restorer.supply("1", table_of(methods))
  :report(report) = restorer.next() else panic("no report is ready")
  shown = report.text.utf8_lossy().lines()[2..].join("\n")
  expect shown == expected_lines(methods, stack[..depth]).join("\n")
}
