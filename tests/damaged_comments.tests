// A mapping's comment that begins like a JSON object has to be one.

import ../retrace { Restorer }
import ../src/mapping { InvalidMapping }
import ./android { npe, plain_key, post }
import ./host { begin, end, run }

const crash = "{begin}Build: 1\n{npe}\n{post}\n{end}"

const five_lines = """
  com.bank.PaymentDeclined -> e.g:
  com.bank.LimitException -> xy:
  com.bank.Ledger -> a:
      1:3:void post():40:42 -> a
      4:6:void undo():50:52 -> b
  """

test "a mapping that lost the line break after a comment is refused, and the pause goes on" {
  contents = """
    com.bank.Ledger -> a:
    # \{"id":"sourceFile","fileName":"Ledger.kt"}    1:3:void post():40:42 -> a
        4:6:void undo():50:52 -> a
    """
  var restorer = Restorer.new(1)
  restorer.push(crash)
  expect restorer.supply("1", contents) fails InvalidMapping.bad_line(2)
  expect restorer.next() == :needs_mapping("1")
}

test "a comment that isn't one whole object is a bad line" {
  comment = each(
    `# {"id":"calls","methods":[]}com.bank.Cards -> b:`,
    `# {"id":"calls","methods":["x.Y.z",]}`,
    `# {"id":"cal`,
    `#{id: calls}`,
    `# {"id":"calls","methods":["x.Y.z"],"methods":[]}`,
    `# {"id":"new.kind"} {"id":"new.kind"}`,
    " #\t\{",
  )
  expect run(crash, _ => "{five_lines}\n{comment}\n") fails InvalidMapping.bad_line(6)
}

test "objects of unknown kinds and other comments are skipped" {
  comment = each<Text>(
    `# {"id":"new.kind"}`,
    `# {"methods":[]}`,
    "# void gone() -> a",
    "#\{} \t\r",
    `# see {id: calls}`,
    `# {"id":"new.kind","size":1,"size":2}`,
    `# {"id":"new.kind","deep":` + "[".repeat(200) + "]".repeat(200) + "}",
  )
  expect run(crash, _ => "{five_lines}\n{comment}\n").report(0).key == plain_key
}
