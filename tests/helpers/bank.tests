// The app whose reports most tests send: its mapping, lines of its traces, and what they become.

// This ends with a method, so a test can add lines of Ledger's below it, or other classes.
pub const ledger = """
  com.bank.Ledger -> a:
      1:3:void post():40:42 -> a
      4:6:void undo():50:52 -> b
  """

pub const bank = """
  {ledger}
      7:7:void com.bank.Money.check():8:8 -> a
      7:7:void post():43 -> a
  com.bank.NoFundsException -> e.f:
  com.bank.PaymentDeclined -> e.g:
  com.bank.IdentityException -> id:
  com.bank.LimitException -> xy:
  com.bank.Screen -> s:
      void confirm() -> a
      # \{"id":"calls","methods":["com.bank.Ledger.post"]}
      void cancel() -> a
      # \{"id":"calls","methods":["com.bank.Ledger.undo"]}
  Outlines -> o:
      1:2:void outline():0 -> a
      # \{"id":"com.android.tools.r8.outline"}
  App -> p:
      4:4:void pay():10 -> a
      5:5:void pay():11 -> a
      9:9:void pay():0 -> a
      # \{"id":"com.android.tools.r8.outlineCallsite","positions":\{"1":4,"2":5}}
  """

pub const npe = "java.lang.NullPointerException"
pub const cause = "Caused by: java.io.IOException"

pub const post = "\tat a.a(SourceFile:1)"
pub const undo = "\tat a.b(SourceFile:4)"
pub const either = "\tat s.a(Unknown Source)"
pub const outline = "\tat o.a(SourceFile:2)"
pub const call_of_outline = "\tat p.a(SourceFile:9)"

pub const restored_post = "\tat com.bank.Ledger.post(Ledger.java:40)"
pub const restored_undo = "\tat com.bank.Ledger.undo(Ledger.java:50)"
pub const only_confirm = "\tat com.bank.Screen.confirm(Screen.java)"
pub const only_cancel = "\tat com.bank.Screen.cancel(Screen.java)"
pub const maybe_confirm = "\t[1 of 2] at com.bank.Screen.confirm(Screen.java)"
pub const maybe_cancel = "\t[2 of 2] at com.bank.Screen.cancel(Screen.java)"

// Logcat's prefixes. The app is process 4242, and each of these is another writer.
pub const from_main = "01-07 10:00:00.123  4242  4242 E AndroidRuntime: "
pub const from_other_thread = "01-07 10:00:00.123  4242  4260 E AndroidRuntime: "
pub const from_other_tag = "01-07 10:00:00.123  4242  4242 W Bank    : "
pub const from_other_app = "01-07 10:00:00.123   424   424 E AndroidRuntime: "

// The line with which a logged crash starts.
pub const fatal = "FATAL EXCEPTION: main"

// The keys of the plain report of `npe` and `post`, and of `npe` alone.
pub const plain_key = "0eca3ba6c67fd9831baf372a444f65fd"
pub const empty_stack_key = "3ef32a63da29848b7bffdde7fb5fcbe8"
