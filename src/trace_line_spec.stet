// Says how a class's name and the end of a shortened stack are written. Only proofs use it. Keys
// are stored, so a change that needs an edit here also needs the owner's word.

part of trace_line

pub spec fn is_class(name: [u8], mapping: Mapping) -> Bool {
  spells_class(name) or any short_name: Text {
    mapping.classes.get(short_name) is some(class) and class.name == name
  }
}

// Two or more parts with single dots between them, of which the last begins with a capital.
spec fn spells_class(name: [u8]) -> Bool {
  name.find_last('.') is some(last_dot)
    and name.get(last_dot + 1) is some('A'..='Z')
    and every at, byte in name {
      begins_part = at == 0 or name[at - 1] == '.'
      byte is 'a'..='z' | 'A'..='Z' | '_' | '$' | 0x80..=0xff
        or (not begins_part and byte is '0'..='9' | '.')
    }
}

// Java's own form, such as "... 3 more".
spec fn spells_elision(text: [u8]) -> Bool {
  text.size > "...  more".size
    and text.starts_with("... ")
    and text.ends_with(" more")
    and every at in "... ".size..text.size - " more".size { text[at] is '0'..='9' }
}
