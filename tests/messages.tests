// Lines of a message that resemble a trace's own.

import ../retrace { Report }
import ./android { npe, plain_key, post, undo }
import ./host { begin, end, run }

const contents = """
  com.bank.PaymentDeclined -> e.g:
  com.bank.LimitException -> xy:
  com.bank.Ledger -> a:
      1:3:void post():40:42 -> a
      4:6:void undo():50:52 -> b
  """

const ise = "java.lang.IllegalStateException: 5 payments failed:"
const cause = "Caused by: java.io.IOException"

fn crash(lines: [Str]) -> Report {
  run("{begin}Build: 1\n{lines.join("\n")}\n{end}", _ => contents).report(0)
}

test "a message that shortens a list doesn't end the first stack" {
  line = each("", "  ") + each("... and 3 more", "... tap to see more", "... 3 more")
  expect crash([ise, "pay-1", line, post]).key == "83de640c95c4d8c50b8a0b44b14ce750"
  expect crash([ise, "pay-1", line, undo]).key == "9e2d3da60a5822ee3850c95f7a8db148"
}

expect crash(["... and 12 more", npe, post]).key == plain_key

test "only Java's own form ends a cause's empty stack" {
  expect crash([npe, post, cause, "... and 3 more", undo]).key == "b4bc6b6fdb7371929f363dfac60b36ed"
  expect crash([npe, post, cause, "... 3 more", undo]).key == "7b976db8d5262a0f0332026cc471b7aa"
}

type Pick = Int where 0 <= it <= 7

const counts: List<Text> = ["3", "0", "99999999999999999999", " ", "and ", "-", "+", "٣"]

// A line that ends no stack has to leave the key as it would be without that line.
test "no other line like it takes frames out of a key" (picks: List<Pick>, is_padded: Bool) {
  (before, after) = (each("... ", "...", ".... ", ""), each(" more", "more", " more items", ""))
  count = picks.first_items(3).map(pick => counts[pick]).join("")
  text = "{before}{count}{after}"
  line = if is_padded { "\t{text} \r" } else { text }
  is_javas = text.split(' ').list() is ["...", number, "more"]
    and not number.is_empty()
    and number.trim_chars(ascii_set("039")).is_empty()

  expect crash(["xy", line, npe, line, post]).key == plain_key
  expect crash([npe, "\t{cause}", line, post]).key == plain_key
  expect crash([npe, post, line, undo]).key == plain_key
  expect crash([npe, cause, line, undo]).key
    == if is_javas { crash([npe, cause]).key } else { crash([npe, cause, undo]).key }
}
