// Traces of hangs, which have every thread of several processes.

import ./helpers/bank {
  call_of_outline, either, from_other_tag, maybe_cancel, maybe_confirm, npe, only_confirm, outline,
  plain_key, post, restored_post, restored_undo, undo,
}
import ./helpers/uploads { body_of, capture, hang, plain }

const dump = "----- pid 4242 at 2027-01-07 10:00:00 -----"
const other_dump = "----- pid 42420 at 2027-01-07 10:00:00 -----"
const dump_end = "----- end 4242 -----"
const main = `"main" prio=5 tid=1 Waiting`
const io = `"io" prio=5 tid=12 Native`
const wait = "\tat java.lang.Object.wait(Native method)"
const lock = "\t- locked <0x0a> (a a)"
const native = "\tnative: #00 pc 0004df5c libc.so (syscall+28)"

fn key_of(main_thread: [Text]) -> Text {
  var lines: List<Text> = [dump, main]
  lines.extend(main_thread)
  hang(lines + [dump_end]).key else panic("a hang with a main thread has a key")
}

test "a hang has no exception, and doesn't group with a crash" {
  expect hang([dump, main, npe, post, dump_end]).exception is none
  expect key_of([post]) != plain_key and key_of([post]) != plain([post]).key
  expect key_of([]) != plain([]).key
}

test "every thread is restored, and the key is the main thread's" {
  above: List<Text> = [dump, main, "\t| group=\"main\" sCount=1", native, wait, lock]
  report = hang(above + [post, io, undo])
  expect body_of(report) == above + [restored_post, io, restored_undo]
  expect report.key == key_of([post]) and report.key != key_of([wait, lock, undo])
}

test "frames with only lock lines between them are neighbors" {
  thread = each(main, io)
  expect body_of(hang([dump, thread, post, lock, lock, either, dump_end]))
    == [dump, thread, restored_post, lock, lock, only_confirm, dump_end]
  expect body_of(hang([dump, thread, outline, lock, call_of_outline]))[3..]
    == [lock, "\tat App.pay(App.java:11)"]
  expect key_of([post, lock, lock, either]) == key_of([post, either])
}

test "any other line parts neighbors" {
  between = each(native, "- locked <0x0a> (a a)", "\t-locked", "", io, dump)
  expect body_of(hang([dump, main, post, between, either]))
    == [dump, main, restored_post, between, maybe_confirm, maybe_cancel]
}

test "a dump's spelling of a native method is kept" {
  location = each("(Native method)", "(Native Method)")
  expect body_of(hang([dump, main, "\tat a.b{location}", native, either, dump_end]))[2..]
    == ["\tat com.bank.Ledger.undo{location}", native, maybe_confirm, maybe_cancel, dump_end]
}

test "that spelling means nothing in another format" {
  frame = "\tat a.b(Native method)"
  report = each(plain([frame]), capture([from_other_tag + frame]))
  expect body_of(report)[0].ends_with("\tat com.bank.Ledger.undo(Ledger.java)")
}

test "only the app's dumps are restored, and only its first main thread counts" {
  report = hang([other_dump, main, undo, dump, main, post, dump_end, undo, dump, main, undo])
  expect report.key == key_of([post])
  expect body_of(report) == [
    other_dump,
    main,
    undo,
    dump,
    main,
    restored_post,
    dump_end,
    undo,
    dump,
    main,
    restored_undo,
  ]
}

test "a hang with no main thread of the app's is restored, but has no key" {
  thread = each(io, `"main"`, `"main-io" prio=5`, " {main}")
  report = hang([dump, thread, post, other_dump, main, undo])
  expect report.status == :restored and report.key is none and report.exception is none
  expect body_of(report) == [dump, thread, restored_post, other_dump, main, undo]
}

test "the main thread ends at a blank line, at a quote or with its dump" {
  expect key_of([post, each("", " \t\r", io, main, `"`, dump), undo]) == key_of([post])
}

test "the main thread is one stack, whatever stands between its frames" {
  between =
    each(native, "Caused by: e.f", "\tSuppressed: e.f", "\t... 3 more", "Thread 2:", "-----")
  expect key_of([post, between, undo]) == key_of([post, undo])
  expect key_of([post, between, undo]) != key_of([post])
}

test "the key covers the top five calls, and the platform's only if there are no others" {
  expect key_of([post, post, post, post, post, undo]) == key_of([post, post, post, post, post])
  expect key_of([post, post, post, post, undo]) != key_of([post, post, post, post])
  expect key_of([wait]) != key_of([])
}

test "Android's own Build: line conflicts with the app's, even outside a dump" {
  report = hang(["Build: google/oriole", "----- pid 4242 at noon", `"main" tid=1`, post])
  expect report.status == :builds_conflict and report.text == report.original and report.key is none
}
