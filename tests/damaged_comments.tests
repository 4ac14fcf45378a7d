// A mapping's comment that begins like a JSON object has to be one.

import ../retrace { Restorer }
import ../src/mapping { InvalidMapping }
import ./helpers/bank { ledger, npe, plain_key, post }
import ./helpers/uploads { plain, report_text }

test "a mapping that lost the line break after a comment is refused, and the pause goes on" {
  contents = """
    com.bank.Ledger -> a:
    # \{"id":"sourceFile","fileName":"Ledger.kt"}    1:3:void post():40:42 -> a
        4:6:void undo():50:52 -> a
    """
  var restorer = Restorer.new(1)
  restorer.push(report_text(["Build: 1", npe, post]))
  expect restorer.supply("1", contents) fails InvalidMapping.bad_line(2)
  expect restorer.next() == :needs_mapping("1")
}

test "a comment that isn't one whole object is a bad line" {
  comment = each(
    `# {"id":"calls","methods":[]}com.bank.Cards -> b:`,
    `# {"id":"calls","methods":["x.Y.z",]}`,
    `# {"id":"cal`,
    `#{id: calls}`,
    `# {"id":"calls","methods":["x.Y.z"],"methods":[]}`,
    `# {"id":"new.kind"} {"id":"new.kind"}`,
    " #\t\{",
  )
  expect plain([npe, post], "{ledger}\n{comment}\n") fails InvalidMapping.bad_line(4)
}

test "objects of unknown kinds and other comments are skipped" {
  comment = each<Text>(
    `# {"id":"new.kind"}`,
    `# {"methods":[]}`,
    "# void gone() -> a",
    "#\{} \t\r",
    `# see {id: calls}`,
    `# {"id":"new.kind","size":1,"size":2}`,
    `# {"id":"new.kind","deep":` + "[".repeat(200) + "]".repeat(200) + "}",
    `# {"id":"new.kind","size":1,"size":2,"deep":` + "[".repeat(200) + "]".repeat(200) + "}",
  )
  expect plain([npe, post], "{ledger}\n{comment}\n").key == plain_key
}
