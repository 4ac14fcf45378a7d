// Lines of a message that resemble a trace's own.

import ./helpers/bank { cause, npe, plain_key, post, undo }
import ./helpers/uploads { plain }

const failed_payments = "java.lang.IllegalStateException: 5 payments failed:"

test "a message that shortens a list doesn't end the first stack" {
  line = each("", "  ") + each("... and 3 more", "... tap to see more", "... 3 more")
  expect plain([failed_payments, "pay-1", line, post]).key == "83de640c95c4d8c50b8a0b44b14ce750"
  expect plain([failed_payments, "pay-1", line, undo]).key == "9e2d3da60a5822ee3850c95f7a8db148"
}

expect plain(["... and 12 more", npe, post]).key == plain_key

test "only Java's own form ends a cause's empty stack" {
  expect plain([npe, post, cause, "... and 3 more", undo]).key == "b4bc6b6fdb7371929f363dfac60b36ed"
  expect plain([npe, post, cause, "... 3 more", undo]).key == "7b976db8d5262a0f0332026cc471b7aa"
}

type Pick = Int where 0 <= it <= 7

const counts: List<Text> = ["3", "0", "99999999999999999999", " ", "and ", "-", "+", "٣"]

// A line that ends no stack has to leave the key as it would be without that line.
test "no other line like it takes frames out of a key" (picks: List<Pick>, is_padded: Bool) {
  (before, after) = (each("... ", "...", ".... ", ""), each(" more", "more", " more items", ""))
  count = picks.first_items(3).map(pick => counts[pick]).join("")
  text = "{before}{count}{after}"
  line = if is_padded { "\t{text} \r" } else { text }
  is_javas = text.split(' ').list() is ["...", number, "more"]
    and not number.is_empty()
    and number.trim_chars(ascii_set("039")).is_empty()

  expect plain(["xy", line, npe, line, post]).key == plain_key
  expect plain([npe, "\t{cause}", line, post]).key == plain_key
  expect plain([npe, post, line, undo]).key == plain_key
  expect plain([npe, cause, line, undo]).key
    == if is_javas { plain([npe, cause]).key } else { plain([npe, cause, undo]).key }
}

test "a line of a message that only ends like a class's name isn't the exception" {
  line = each("payee=J.Smith", "/sdcard/statement.PDF", "2027.PDF")
  declined = plain(["e.g: declined", line, post])
  expect declined.exception == "com.bank.PaymentDeclined"
  expect declined.key == "bba7fe10326bb8162fd5fe872bd5a677"

  over = plain(["xy: over", "reason=java.io.IOException", post])
  expect over.exception == "com.bank.LimitException"
  expect over.key == "c3b08b4abc32b3f11609c21bc6d5b89c"
}

test "a Kotlin data class that prints its fields names no class" {
  report = plain(["PaymentFailed(payee=J.Smith)", post])
  expect report.exception is none and report.key == "e2a19c261a15ec33eaa4a1b75380504a"
}

expect plain([npe, post, "Caused by: Failed(payee=J.Smith)"]).key
  == plain([npe, post, "Caused by: unknown"]).key

test "a class's name may have digits, dollars, underscores and any letter" {
  report = plain(["x.y2.Zähler$Bad_1: no", post])
  expect report.exception == "x.y2.Zähler$Bad_1"
  expect report.key == "0e39450f587d9622eb224569155c405a"
}

// README.md warns of this.
expect plain(["e.g: declined", "J.Smith", post]).exception == "J.Smith"

// Only the first five can be parts of a class's name.
const parts: List<Text> = [
  "A",
  "Zed$9",
  "z_0",
  "$",
  "ü",
  "",
  "9A",
  "A=b",
  "A\tb",
  "A/b",
  "A@",
  "A[",
  "A`",
  "A\{",
  "A\u{7f}",
]

test "text names a class just if each of its parts can" {
  chosen = List.filled_by(each(1..=3), _ => each(0..parts.size))
  text = chosen.map(at => parts[at]).join(".")
  is_name = chosen.size > 1 and chosen.all(at => at < 5) and chosen.last() is some(0 | 1)

  report = plain(["{text}: no", post, "Caused by: {text}"])
  expect report.exception == if is_name { some(text) } else { none }
  expect is_name or report.key == plain([post, "Caused by: unknown"]).key
}
