// Reads a layout file, which has a line such as `slit mask at=12_000_000 low=-900 high=900` for
// each part. A malformed line is refused, since a guess could change a stop's verdict.
import ./beamline {
  Allowance, Beamline, Body, Component, Extent, Fan, Kind, Micrometers, Slit, Source, Barrier,
}
import ./true_layout {
  Key, Part, are_parts_of, component_part, describes, gives, has_whole_lines, has_whole_words,
  has_words, is_layout_of, source_part, underscores_mark_thousands, words_of,
}

part proofs/layout

const byte_order_mark = "\u{feff}"

pub type LayoutError = no_source | bad_line(number: Int, reason: Text)

type BadLine { reason: Text }

type Keyword = source | slit | stop | screen

table takes(keyword: Keyword, key: Key) -> Bool {
  _                         | :at                            => true
  :source or :slit or :stop | :low or :high or :misalignment => true
  :source                   | :slope_low or :slope_high      => true
  :slit                     | :outer_low or :outer_high      => true
  :slit or :stop            | :margin                        => true
  _                         | _                              => false
}

type Entry { keyword: Keyword, name: Text, values: Map<Key, Micrometers> }

pub fn parse(file: Str) -> Beamline {
  claim if succeeds {
    is_layout_of(file.trim_prefix(byte_order_mark).lines(), result)
  }

  claim if succeeds { has_whole_lines(file.trim_prefix(byte_order_mark)) }

  text = file.trim_prefix(byte_order_mark)
  lines = text.lines()
  var beamline: Beamline? = none, names = Set<Text>()
  for index, line in lines {
    // The beamline has one part for each line so far that has any words.
    invariant is_read_so_far(lines[..index].filter(each => has_words(each)), beamline)
    invariant every each in lines[..index] { has_whole_words(each) }
    invariant if index == lines.size { has_whole_lines(text) }

    has_line_break = index < lines.size - 1 or text.ends_with("\n")
    words = parse_words(line, has_line_break) catch e {
      fail LayoutError.bad_line(index + 1, e.reason)
    }

    if words.is_empty() { continue }
    spec before = beamline
    add_entry(edit beamline, edit names, parse_entry(words)) catch e {
      fail LayoutError.bad_line(index + 1, e.reason)
    }

    spec done = lines[..index].filter(each => has_words(each))
    proof one_more_line(done, line, parse_entry(words), before, beamline)
  }

  beamline else fail LayoutError.no_source
}

// Returns the words before any comment. It fails if they may not be all that the line's writer
// meant, or all that its reader sees.
fn parse_words(line: Str, has_line_break: Bool) -> List<Str> {
  claim if succeeds { result == words_of(line) and has_whole_words(line) }
  claim if succeeds and has_words(line) { has_line_break }

  (content, after_hash) = line.cut('#')
  words = content.words().list()

  // This comes first, since the cut may be the cause of anything else that's wrong with the line.
  if not has_line_break and not words.is_empty() {
    fail BadLine { reason: "the file may be cut short: this line needs a line break (LF or CR LF)" }
  }

  if content.has('\r') { fail BadLine { reason: Hazard.line_break.reason } }
  comment = after_hash else return words
  if worst_hazard(comment) is some(hazard) { fail BadLine { reason: hazard.reason } }
  if ends_in_a_word(content) {
    fail BadLine { reason: "a comment needs a space before its #" }
  }

  proof words_stay_whole(content, line.bytes[content.size..])
  words
}

// The ways that a character can make some of a comment look like a part. The worst is first.
table Hazard     | reason: Str {
  // An editor may start a new line where we don't, and a comment would then hide that line from us.
  line_break     | "lines have to end with LF or CR LF"

  // A terminal obeys a backspace or an escape, and can then show a comment as if it were a part.
  control_code   | "the comment has a control character"

  // A viewer that obeys one of these may show the # at the far end of the line, after the comment.
  direction_mark | "the comment has an invisible direction mark"
}

fn hazard_of(c: Char) -> Hazard? {
  match Int(c) {
    // A vertical tab, a form feed, CR, and Unicode's next line, line and paragraph separators.
    0xb..=0xd | 0x85 | 0x2028 | 0x2029 => :line_break

    // Every other control character, apart from a tab and the LF that no line holds.
    0..=8 | 0xe..=0x1f | 0x7f..=0x84 | 0x86..=0x9f => :control_code
    0x61c | 0x200e | 0x200f | 0x202a..=0x202e | 0x2066..=0x2069 => :direction_mark
    else => none
  }
}

const printable_ascii = ascii_set_where(c => c is ' '..='~')

fn worst_hazard(comment: [u8]) -> Hazard? {
  var worst: Hazard? = none, at = 0
  loop {
    // Most of a comment is plain ASCII, which is quicker to skip than to decode.
    at = comment.skip(at, printable_ascii)
    (c, size) = comment.decode_char(at) else return worst
    at += size
    hazard = hazard_of(c) else continue
    if hazard == :line_break { return hazard }
    if worst is none or hazard == :control_code { worst = hazard }
  }
}

fn ends_in_a_word(text: Str) -> Bool { text.bytes.last() is some(byte) and not byte.is_space() }

fn add_entry(edit beamline: Beamline?, edit names: Set<Text>, entry: Entry) {
  claim if succeeds {
    beamline is some(grown) and has_one_more(grown, old beamline) and entry.makes(last_part(grown))
  }

  name = entry.name
  if not names.add(name) { fail BadLine { reason: "the name {name} is already used" } }

  position = entry.required(:at)
  kind: Kind = match entry.keyword {
    :source => {
      if beamline is not none { fail BadLine { reason: "there can be only one source" } }
      beamline = Beamline(Source { name, position, extent: entry.extent(), fan: entry.fan() })
      return
    }
    :slit => :slit(entry.slit())
    :stop => :stop(Barrier { extent: entry.extent(), margin: entry.allowance(:margin) })
    :screen => :screen
  }

  edit started = beamline else fail BadLine { reason: "the source has to come first" }
  started.add(Component { name, position, kind }) catch e {
    reason = match e {
      :not_after_source => "{name} has to be downstream of the source"
      :before_previous => "{name} is upstream of the component that's listed before it"
    }

    fail BadLine { reason }
  }
}

fn parse_entry(words: [Str]) -> Entry {
  require not words.is_empty()
  claim if succeeds { result.is_read_from(words) }

  keyword = Keyword.from_name(words[0])
    else fail BadLine { reason: "expected source, slit, stop or screen, but found {words[0]}" }

  if words.size < 2 or words[1].has('=') {
    fail BadLine { reason: "the {keyword.name} needs a name" }
  }

  name = words[1]
  if name.char_list().any(c => c.is_unsafe_to_print()) {
    fail BadLine { reason: "the name has a control character" }
  }

  var values = Map<Key, Micrometers>()
  for at in 2..words.size {
    invariant are_values_of(values, words, at)

    (key, value) = parse_field(keyword, words[at])
    if values.has(key) { fail BadLine { reason: "{key.name}= is given twice" } }
    values[key] = value
  }

  Entry { keyword, name, values }
}

fn parse_field(keyword: Keyword, word: Str) -> (Key, Micrometers) {
  claim if succeeds { takes(keyword, result.0) and gives(word, result.0, result.1) }

  (label, some(digits)) = word.cut('=')
    else fail BadLine { reason: "expected KEY=NUMBER, but found {word}" }

  key = Key.all.first_where(each => each.name == label and takes(keyword, each))
    else fail BadLine { reason: "a {keyword.name} doesn't take {label}=" }

  unit = if key is :slope_low | :slope_high { "um/m" } else { "micrometers" }
  value = parse_number(digits)
    else fail BadLine { reason: "{word} isn't a whole number of {unit}, of up to 18 digits" }

  if digits.has('_') and not is_grouped_in_threes(digits) {
    fail BadLine { reason: "{word} may be mistyped: digits are grouped in threes" }
  }

  (key, value)
}

// Reads a length or a slope, which have the same range.
fn parse_number(text: Str) -> Micrometers? {
  number = if text.has('_') { text.replace("_", "").to_int() } else { text.to_int() }
  Micrometers.of(try number)
}

// The digits have an underscore at every fourth place from the end, as in -12_000_000.
fn is_grouped_in_threes(number: Str) -> Bool {
  claim if result { underscores_mark_thousands(number) }

  digits = number.strip_prefix("-") else number.trim_prefix("+")
  for at, byte in digits.bytes {
    fits = if (digits.size - at) % 4 == 0 { byte == '_' } else { byte.is_digit() }
    if not fits { return false }
  }

  not digits.starts_with("_")
}

fn Entry.required(self, key: Key) -> Micrometers {
  @values.get(key) else fail BadLine { reason: "{@name} needs {key.name}=" }
}

fn Entry.allowance(self, key: Key) -> Allowance {
  Allowance.of(@required(key)) else fail BadLine { reason: "{key.name}= can't be negative" }
}

fn Entry.extent(self) -> Extent {
  low = @required(:low)
  high = @required(:high)
  if low > high { fail BadLine { reason: "low= is above high=" } }
  misalignment = if @values.has(:misalignment) { @allowance(:misalignment) } else { 0 }
  Extent { low, high, misalignment }
}

fn Entry.fan(self) -> Fan? {
  if not @values.has(:slope_low) and not @values.has(:slope_high) { return none }
  low = @required(:slope_low)
  high = @required(:slope_high)
  if low > high { fail BadLine { reason: "slope_low= is above slope_high=" } }
  Fan { low, high }
}

fn Entry.slit(self) -> Slit {
  opening = @extent()
  has_body = @values.has(:outer_low) or @values.has(:outer_high) or @values.has(:margin)
  if not has_body { return Slit { opening } }

  body = Body {
    low: @required(:outer_low),
    high: @required(:outer_high),
    margin: @allowance(:margin),
  }

  if body.low > opening.low { fail BadLine { reason: "outer_low= is above low=" } }
  if body.high < opening.high { fail BadLine { reason: "outer_high= is below high=" } }
  Slit { opening, body }
}
