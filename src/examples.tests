// The layouts in examples/, and ways to vary them, so that a test need only say what's different.
// Each change has to match exactly one place, or the test would quietly try some other layout.

pub data Example { text: Text }

const vertical_file: [u8] = embed "../examples/vertical.txt"
const front_end_file: [u8] = embed "../examples/front_end.txt"

pub const vertical = Example { text: vertical_file.utf8_lossy() }
pub const front_end = Example { text: front_end_file.utf8_lossy() }

pub fn Example.retype(self, piece: Str, typed: Str) -> Example {
  require @text.count(piece) == 1

  Example { text: @text.replace(piece, typed) }
}

// Gives a part some fields, such as "low=0 high=9". Each takes the place of one with the same key.
pub fn Example.set(self, name: Str, fields: Str) -> Example {
  line = @line_of(name)
  var words = line.words().list()
  for field in fields.words() {
    if words.find_where(word => word.cut('=').0 == field.cut('=').0) is some(at) {
      words[at] = field
    } else {
      words.push(field)
    }
  }

  @retype(line, words.join(" "))
}

pub fn Example.without(self, name: Str) -> Example { @retype("{@line_of(name)}\n", "") }

pub fn Example.insert(self, line: Str, before: Str) -> Example {
  next = @line_of(before)
  @retype(next, "{line}\n{next}")
}

fn Example.line_of(self, name: Str) -> Text {
  @text.lines().first_where(line => line.words().get(1) == name) else panic("no part has that name")
}
