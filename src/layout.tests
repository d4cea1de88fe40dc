import random
import ./sketches { lined_up }

const source_line = "source s at=0 low=-1 high=1"

test "reads each kind of line, around comments and blank lines" {
  beamline = parse(
    "# plane: vertical\n\nsource s at=-5 low=-1 high=+2 misalignment=3\r\n"
      + "  slit\tä high=5 low=5 at=1_000  # closed to a point\n"
      + "stop b at=1000 low=-7 high=8 misalignment=9 margin=10\nscreen c at=2000\n"
  )
  stop = Barrier { extent: Extent { low: -7, high: 8, misalignment: 9 }, margin: 10 }
  expect beamline.source
    == Source { name: "s", position: -5, extent: Extent { low: -1, high: 2, misalignment: 3 } }
  expect beamline.components == [
    Component {
      name: "ä",
      position: 1000,
      kind: :slit(Slit { opening: Extent { low: 5, high: 5 } }),
    },
    Component { name: "b", position: 1000, kind: :stop(stop) },
    Component { name: "c", position: 2000, kind: :screen },
  ]
}

fn error_of(text: Str) -> LayoutError? {
  _ = parse(text) catch e { return e }
  none
}

// Returns why a line is refused, when it follows a source and a screen. It ends with CR LF, so that
// a CR at its own end is still a bare one.
fn refusal(line: Str) -> Text? {
  error = try error_of("{source_line}\nscreen first at=10\n\n{line}\r\n")
  :bad_line(4, reason) = error else panic("the wrong line was blamed")
  reason
}

test "a malformed line is refused" {
  expect refusal("slot a at=20") == "expected source, slit, stop or screen, but found slot"
  expect refusal(each("screen", "screen at=20")) == "the screen needs a name"
  expect refusal("screen a\u{1b}b at=20") == "the name has a control character"
  expect refusal("screen a 20") == "expected KEY=NUMBER, but found 20"
  expect refusal("screen a at=20 at=20") == "at= is given twice"
  expect refusal("screen a at=20 low=1") == "a screen doesn't take low="
  expect refusal("screen a at=20 margin=1") == "a screen doesn't take margin="
  expect refusal("slit a at=20 low=0 high=1 misalign=1") == "a slit doesn't take misalign="
}

test "a missing or impossible value is refused" {
  expect refusal("screen a") == "a needs at="
  expect refusal("slit a at=20 low=0") == "a needs high="
  expect refusal("stop a at=20 low=0 high=1") == "a needs margin="
  expect refusal("slit a at=20 low=1 high=0") == "low= is above high="
  expect refusal("slit a at=20 low=0 high=1 misalignment=-1") == "misalignment= can't be negative"
  expect refusal("stop a at=20 low=0 high=1 margin=-1") == "margin= can't be negative"
}

test "a fan needs both slopes, in order, and only a source has one" {
  expect parse("{source_line} slope_high=+1_000 slope_low=1000\n").source.fan
    == Fan { low: 1000, high: 1000 }
  expect parse("{source_line} slope_low=1\n") fails :bad_line(1, "s needs slope_high=")
  expect parse("{source_line} slope_high=1\n") fails :bad_line(1, "s needs slope_low=")
  expect parse("{source_line} slope_low=2 slope_high=1\n") fails :bad_line(
    1,
    "slope_low= is above slope_high=",
  )
  expect parse("{source_line} slope_low=0.5 slope_high=1\n") fails :bad_line(
    1,
    "slope_low=0.5 isn't a whole number of um/m, of up to 18 digits",
  )

  keyword = each("slit", "stop", "screen")
  key = each("slope_low", "slope_high")
  expect refusal("{keyword} a at=20 {key}=1") == "a {keyword} doesn't take {key}="
}

test "a body needs all three of its keys" {
  slit = "slit a at=20 low=0 high=1"
  expect refusal("{slit} {each("margin=1", "outer_high=1", "outer_high=1 margin=1")}")
    == "a needs outer_low="
  expect refusal("{slit} {each("outer_low=0", "outer_low=0 margin=1")}") == "a needs outer_high="
  expect refusal("{slit} outer_low=0 outer_high=1") == "a needs margin="
}

test "a body has to hold its opening, and only a slit has one" {
  slit = "slit a at=20 low=0 high=1 misalignment=5"
  expect refusal("{slit} outer_low=0 outer_high=1 margin=0") is none
  expect refusal("{slit} outer_low=1 outer_high=1 margin=0") == "outer_low= is above low="
  expect refusal("{slit} outer_low=0 outer_high=0 margin=0") == "outer_high= is below high="
  expect refusal("{slit} outer_low=0 outer_high=1 margin=-1") == "margin= can't be negative"

  keyword = each("source", "stop", "screen")
  key = each("outer_low", "outer_high")
  expect refusal("{keyword} a at=20 {key}=1") == "a {keyword} doesn't take {key}="
  expect refusal("source a at=20 margin=1") == "a source doesn't take margin="
}

test "a number has to be whole, and in range" {
  digits = each(
    "",
    "-",
    "1.5",
    "1e3",
    "20mm",
    "1,000",
    "2_-0",
    "1000000000000000000",
    "-1000000000000000000",
    "99999999999999999999",
  )
  expect refusal("screen a at={digits}")
    == "at={digits} isn't a whole number of micrometers, of up to 18 digits"
}

test "every number in range reads back" (number: Micrometers) {
  grouped = number.with_commas().replace(",", "_")
  expect parse_field(:screen, "at={number}") == (:at, number)
  expect parse_field(:screen, "at={grouped}") == (:at, number)
}

fn misgrouped(word: Str) -> Text { "{word} may be mistyped: digits are grouped in threes" }

test "every key refuses a number that isn't grouped in threes" {
  key = each(Key.all)
  digits = each("2_00", "12_000_00", "1_0000", "2000_000", "_20", "20_", "2__0", "-_20")
  word = "{key.name}={digits}"
  keyword = if key is :slope_low | :slope_high { "source" } else { "slit" }
  expect refusal("{keyword} a {word}") == misgrouped(word)
}

test "a leading zero counts as a digit of its group" {
  expect refusal("screen a at=0_123_456") is none
  expect refusal("screen a at=0123_456") == misgrouped("at=0123_456")
}

test "of all the ways to mix digits and underscores, just the plain and the grouped are read" {
  sign = each("", "-", "+")
  for size in 1..=12 {
    for pattern in 0..(1 << size) {
      typed = pattern.to_radix(2, size).replace("0", "_")
      is_well_typed = typed.replace("_", "").to_int() is some(number)
        and (typed == "{number}" or typed == number.with_commas().replace(",", "_"))
      is_read = error_of("source s at={sign}{typed} low=0 high=0\n") is none
      expect (typed, is_read) == (typed, is_well_typed)
    }
  }
}

test "one source comes first, and the rest follow in order, under their own names" {
  expect parse(each("", "# nothing\n")) fails :no_source
  expect parse("screen a at=1\n") fails :bad_line(1, "the source has to come first")
  expect refusal("source t at=20 low=0 high=0") == "there can be only one source"
  expect refusal("screen a at=0") == "a has to be downstream of the source"
  expect refusal("screen a at=9") == "a is upstream of the component that's listed before it"
  expect refusal("screen s at=20") == "the name s is already used"
  expect refusal("screen a at=10") is none
}

test "a byte-order mark is ignored" { expect parse("\u{feff}{source_line}\n").source.name == "s" }

test "a comment can't hide a stop behind a bare CR" {
  expect refusal("# note\rstop a at=20 low=0 high=0 margin=0")
    == "lines have to end with LF or CR LF"
}

test "a comment can't hide a stop behind any other kind of line break" {
  line_break = each("\u{b}", "\u{c}", "\u{85}", "\u{2028}", "\u{2029}")
  hidden = "{line_break}stop a at=20 low=0 high=0 margin=0"
  expect refusal("# note{hidden}") == "lines have to end with LF or CR LF"
  expect refusal("screen b at=20 # note{hidden}") == "lines have to end with LF or CR LF"
  expect refusal("screen b at=20{hidden}") is not none
}

// A terminal shows each of these as a stop on a line of its own, with no # before it.
test "a comment can't pass for a stop by moving the cursor" {
  start = each("#\u{8}", "# note\u{1b}E", "#\u{1b}[G")
  expect refusal("{start}stop a at=20 low=0 high=0 margin=0")
    == "the comment has a control character"
}

fn is_control_or_break(code: Int) -> Bool { code is 0..=0x1f | 0x7f..=0x9f | 0x2028 | 0x2029 }

fn is_direction_code(code: Int) -> Bool {
  code is 0x61c | 0x200e | 0x200f | 0x202a..=0x202e | 0x2066..=0x2069
}

fn can_mislead(code: Int) -> Bool { is_control_or_break(code) or is_direction_code(code) }

fn char_of(code: Int) -> Char { Char.of(u32(code)) else panic("the code is a character's") }

test "a comment takes tabs and any text, but no other control character or direction mark" {
  for code in 0..0x3100 {
    if code == '\n' { continue }
    is_refused = refusal("screen a at=20 # one{char_of(code)}two") is not none
    expect (code, is_refused) == (code, can_mislead(code) and code != '\t')
  }
}

test "a direction mark, or a control character that isn't white space, is refused anywhere in a line" {
  line = each("stop a at=20 low=-1 high=1 margin=0 # note", " # note", "")
  for code in 0..0x3100 {
    if not can_mislead(code) or char_of(code) is '\t' | '\n' | '\u{c}' { continue }
    for at in 0..=line.size {
      expect refusal("{line[..at]}{char_of(code)}{line[at..]}") is not none
    }
  }
}

test "a comment's direction mark is given as the reason, even with no line break after it" {
  reason = "the comment has an invisible direction mark"
  for code in 0..0x3100 {
    if not is_direction_code(code) { continue }
    expect refusal("screen a at=20 # one # two{char_of(code)}") == reason
    expect parse("{source_line}\n#{char_of(code)}") fails LayoutError.bad_line(2, reason)
  }
}

test "the worse of a comment's two hazards is given as the reason, whichever comes first" {
  worst_first = [
    (each("\r", "\u{b}", "\u{85}", "\u{2028}"), "lines have to end with LF or CR LF"),
    ("\u{1b}", "the comment has a control character"),
    ("\u{200f}", "the comment has an invisible direction mark"),
  ]

  for rank, (worse, reason) in worst_first {
    for (other, _) in worst_first[rank..] {
      expect refusal("screen a at=20#{worse}{other}") == reason
      expect refusal("screen a at=20#{other}{worse}") == reason
    }
  }
}

test "a form feed can still start a new page" { expect refusal("\u{c}# second hutch") is none }

// One part as a person would write it down. This shares nothing with the parser.
data Draft { keyword: Text, name: Text, fields: List<(Text, Int)> }

fn extent_fields(extent: Extent) -> List<(Text, Int)> {
  [("low", extent.low), ("high", extent.high), ("misalignment", extent.misalignment)]
}

fn drafts_of(beamline: Beamline) -> List<Draft> {
  source = beamline.source
  var first = Draft { keyword: "source", name: source.name, fields: extent_fields(source.extent) }
  first.fields.push(("at", source.position))
  if source.fan is some(fan) {
    first.fields += [("slope_low", fan.low), ("slope_high", fan.high)]
  }

  [first] + beamline.components.map(component => {
    var draft = Draft {
      keyword: "screen",
      name: component.name,
      fields: [("at", component.position)],
    }

    match component.kind {
      :slit(slit) => {
        draft.keyword = "slit"
        draft.fields += extent_fields(slit.opening)
        if slit.body is some(body) {
          draft.fields += [
            ("outer_low", body.low),
            ("outer_high", body.high),
            ("margin", body.margin),
          ]
        }
      }
      :stop(stop) => {
        draft.keyword = "stop"
        draft.fields += extent_fields(stop.extent)
        draft.fields.push(("margin", stop.margin))
      }
      :screen => {}
    }

    draft
  })
}

fn one_of(edit rng: random.Rng, choices: [Str]) -> Text { choices[rng.below(choices.size)] }

fn written_number(edit rng: random.Rng, number: Int) -> Text {
  leading_zero = if "{number}".size % 3 == 0 { "0," } else { "0" }
  start: Text = if number < 0 { "-" } else { one_of(edit rng, ["", "+", leading_zero]) }
  (start + number.abs().with_commas()).replace(",", one_of(edit rng, ["", "_"]))
}

// Writes the keys in any order, with any spacing, and perhaps a comment that looks like a key.
fn written_line(edit rng: random.Rng, draft: Draft) -> Text {
  var line = one_of(edit rng, ["", " ", "\t"]) + "{draft.keyword} {draft.name}"
  var fields = copy draft.fields
  rng.shuffle(edit fields)
  for (key, number) in fields {
    if key == "misalignment" and number == 0 and rng.below(2) == 0 { continue }
    line += one_of(edit rng, [" ", "   ", "\t"])
    line += "{key}={written_number(edit rng, number)}"
  }

  line + one_of(edit rng, ["", " ", " #7", "\t#7#", " # misalignment=7 # again"])
}

// Returns the lines, and the index of each part's line among the blank ones and the comments.
fn written_lines(edit rng: random.Rng, drafts: [Draft]) -> (List<Text>, List<Int>) {
  var lines = List<Text>(), indexes = List<Int>()
  for draft in drafts {
    for _ in 0..rng.below(3) {
      lines.push(one_of(edit rng, ["", " \t", "#", "# screen old at=5"]))
    }

    indexes.push(lines.size)
    lines.push(written_line(edit rng, draft))
  }

  (lines, indexes)
}

fn written_file(edit rng: random.Rng, lines: [Text]) -> Text {
  var text = one_of(edit rng, ["", "\u{feff}"]) + lines[0]
  for line in lines[1..] { text += one_of(edit rng, ["\n", "\r\n"]) + line }
  text + one_of(edit rng, ["\n", "\r\n", "\n \t", "\n\n# end"])
}

test "a layout reads back the same, however it's written" (
  source: Source,
  components: List<Component>,
  seed: u64,
) {
  var rng = random.new(seed)
  beamline = lined_up(source, components)
  (lines, _) = written_lines(edit rng, drafts_of(beamline))
  expect parse(written_file(edit rng, lines)) == beamline
}

type Slip = keyword | no_name | unknown_key | repeated_key | missing_key | too_many_digits | joined

test "a slip on any line is refused, with that line's number" (
  source: Source,
  components: List<Component>,
  seed: u64,
) {
  var rng = random.new(seed)
  for slip in Slip.all {
    var drafts = drafts_of(lined_up(source, components))
    which = rng.below(drafts.size)
    edit draft = drafts[which]

    // The only key that can be left out by itself goes, so that every key that's left has to be
    // written.
    draft.fields.retain(((key, _)) => key != "misalignment")
    at = rng.below(draft.fields.size)
    match slip {
      :keyword => draft.keyword += "s"
      :no_name => draft.name = ""
      :unknown_key => draft.fields.push(("misalign", 1))
      :repeated_key => draft.fields.push(draft.fields[at])
      :missing_key => _ = draft.fields.remove(at)
      :too_many_digits => draft.fields[at].1 = 1_000_000_000_000_000_000
      :joined => draft.name += " screen next"
    }

    (lines, indexes) = written_lines(edit rng, drafts)
    expect error_of(written_file(edit rng, lines)) is some(:bad_line(number, _))
      and number == indexes[which] + 1
  }
}

test "a # in or just after any word of a part is refused" (
  source: Source,
  components: List<Component>,
  seed: u64,
) {
  var rng = random.new(seed)
  (lines, indexes) = written_lines(edit rng, drafts_of(lined_up(source, components)))
  index = indexes[rng.below(indexes.size)]
  line = lines[index]
  for at in 1..=line.cut('#').0.size {
    if line[at - 1] is ' ' | '\t' or not line.is_boundary(at) { continue }
    var mistyped = copy lines
    mistyped[index] = "{line[..at]}#{line[at..]}"
    text = written_file(edit rng, mistyped)
    expect parse(text) fails :bad_line(index + 1, "a comment needs a space before its #")
  }
}

const cut_short = "the file may be cut short: this line needs a line break (LF or CR LF)"

test "a file that's cut in a part's line is refused, and one that's cut after it keeps that part" (
  source: Source,
  components: List<Component>,
  seed: u64,
) {
  var rng = random.new(seed)
  beamline = lined_up(source, components)
  (lines, indexes) = written_lines(edit rng, drafts_of(beamline))
  which = rng.below(indexes.size)
  index = indexes[which]
  before = lines[..index].map(line => line + one_of(edit rng, ["\n", "\r\n"])).join("")
  last = lines[index] + one_of(edit rng, ["\n", "\r\n"])
  for at in 0..last.size {
    kept = last.first_bytes(at)
    if not kept.is_blank() {
      expect parse(before + kept) fails :bad_line(index + 1, cut_short)
    }
  }

  found = parse(before + last)
  expect found.source == beamline.source and found.components == beamline.components[..which]
}

test "an earlier bad line is blamed before a missing line break" {
  expect parse("{source_line}\nscreen a\nscreen b at=1") fails :bad_line(2, "a needs at=")
}

test "a last line that needs no line break still can't have a bare CR" {
  last = each("\r", "# note\r", "# note\rstop a at=20 low=0 high=0 margin=0")
  expect parse("{source_line}\n{last}") fails :bad_line(2, "lines have to end with LF or CR LF")
}
