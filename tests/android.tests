// What the tests of captures and hangs share.

import ../retrace { Report }
import ./host { begin, end, run }

pub const contents = """
  com.bank.NoFundsException -> e.f:
  com.bank.Ledger -> a:
      1:3:void post():40:42 -> a
      4:6:void undo():50:52 -> b
      7:7:void com.bank.Money.check():8:8 -> a
      7:7:void post():43 -> a
  com.bank.Screen -> s:
      void confirm() -> a
      # \{"id":"calls","methods":["com.bank.Ledger.post"]}
      void cancel() -> a
      # \{"id":"calls","methods":["com.bank.Ledger.undo"]}
  Outlines -> o:
      1:2:void outline():0 -> a
      # \{"id":"com.android.tools.r8.outline"}
  App -> p:
      4:4:void pay():10 -> a
      5:5:void pay():11 -> a
      9:9:void pay():0 -> a
      # \{"id":"com.android.tools.r8.outlineCallsite","positions":\{"1":4,"2":5}}
  """

pub const npe = "java.lang.NullPointerException"
pub const post = "\tat a.a(SourceFile:1)"
pub const undo = "\tat a.b(SourceFile:4)"
pub const either = "\tat s.a(Unknown Source)"
pub const outline = "\tat o.a(SourceFile:2)"
pub const call_of_outline = "\tat p.a(SourceFile:9)"

pub const restored_post = "\tat com.bank.Ledger.post(Ledger.java:40)"
pub const restored_undo = "\tat com.bank.Ledger.undo(Ledger.java:50)"
pub const only_confirm = "\tat com.bank.Screen.confirm(Screen.java)"
pub const only_cancel = "\tat com.bank.Screen.cancel(Screen.java)"
pub const maybe_confirm = "\t[1 of 2] at com.bank.Screen.confirm(Screen.java)"
pub const maybe_cancel = "\t[2 of 2] at com.bank.Screen.cancel(Screen.java)"

// The key of the plain report of `npe` and `post`.
pub const plain_key = "0eca3ba6c67fd9831baf372a444f65fd"

pub fn upload(header: Str, lines: [Text]) -> Report {
  run("{begin}{header}\n{lines.join("\n")}\n{end}", _ => contents).report(0)
}

pub fn plain(lines: [Text]) -> Report { upload("Build: 1", lines) }

pub fn capture(lines: [Text]) -> Report { upload("Format: logcat 4242\nBuild: 1", lines) }

pub fn hang(lines: [Text]) -> Report { upload("Format: hang 4242\nBuild: 1", lines) }

// The lines that came out between `Build:` and the end marker.
pub fn body_of(report: Report) -> List<Text> {
  lines = report.text.utf8_lossy().lines().map(line => copy line)
  build_at = lines.find("Build: 1") else panic("the build's line is gone")
  lines[build_at + 1..lines.size - 1]
}
