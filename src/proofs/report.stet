// Lemmas for `adding_the_build_changes_no_key`.

part of report

proof fn added_build_keeps_the_format(longer: [[u8]], lines: [[u8]]) {
  require has_added_build(longer, lines)
  claim format_of(longer) == format_of(lines)
}

proof fn added_build_agrees(longer: [[u8]], lines: [[u8]], name: [u8]) {
  require has_added_build(longer, lines), build_on(longer[2], :plain) == name, all_name(lines, name)
  claim all_name(longer, name)

  added_build_keeps_the_format(longer, lines)
  prove Prefix.parse(longer[2]) is none
  prove build_on(longer[2], format_of(lines)) == name
  prove every at, line in longer {
    at == 2 or line == lines[if at < 2 { at } else { at - 1 }]
  }
}

proof fn added_build_keeps_the_crash(longer: [[u8]], lines: [[u8]]) {
  require has_added_build(longer, lines), format_of(lines) is :logcat(_)
  require layout_of(lines) returns _, layout_of(longer) returns _
  claim format_of(longer) == format_of(lines)
  claim keyed_text(layout_of(longer)) == keyed_text(layout_of(lines))

  added_build_keeps_the_format(longer, lines)
  :logcat(process) = format_of(lines) else return
  spec before = layout_of(lines).passages.keyed
  spec after = layout_of(longer).passages.keyed
  spec shifted = before.map(at => moved(at))
  prove every at in 0..lines.size { before.has(at) == after.has(moved(at)) } by {
    same_writer_crashed(longer, lines, process, at)
  }

  prove Prefix.parse(longer[2]) is none
  prove not after.has(2)
  prove every at in after {
    before.has(if at < 2 { at } else { at - 1 })
  }

  same_members_sorted(shifted, after, (x, y) => x < y)
  prove every i, at in before {
    layout_of(lines).line(at).text == layout_of(longer).line(after[i]).text
  }
}

spec fn moved(at: Int) -> Int {
  if at < 2 { at } else { at + 1 }
}

proof fn same_writer_crashed(longer: [[u8]], lines: [[u8]], process: [u8], at: Int) {
  require has_added_build(longer, lines), -1 <= at < lines.size
  decreases at + 1
  claim crashed_by(longer, process, moved(at)) == crashed_by(lines, process, at)

  if at >= 0 { same_writer_crashed(longer, lines, process, at - 1) }
  prove Prefix.parse(longer[2]) is none
}
