// What it means for a beamline to be just what a layout's lines say. This calls none of the parser.
import ./beamline { Beamline, Body, Component, Extent, Fan, Source }

// Each line that has any words describes one part, in order, and there's no other part.
pub spec fn is_layout_of(lines: [Str], beamline: Beamline) -> Bool {
  are_parts_of(lines.filter(line => has_words(line)), beamline)
    and every line in lines { has_whole_words(line) }
}

// Every line but the last ends with a line break, and so does the last if it describes a part.
pub spec fn has_whole_lines(text: Str) -> Bool {
  if text.lines().last() is some(line) and has_words(line) {
    text.bytes.last() == '\n'
  } else {
    true
  }
}

pub spec fn are_parts_of(lines: [Str], beamline: Beamline) -> Bool {
  lines.size == 1 + beamline.components.size
    and describes(words_of(lines[0]), source_part(beamline.source))
    and every index, component in beamline.components {
      describes(words_of(lines[index + 1]), component_part(component))
    }
}

pub spec fn words_of(line: [u8]) -> List<List<u8>> { line.cut('#').0.word_list() }

pub spec fn has_words(line: [u8]) -> Bool { words_of(line).size > 0 }

// Each word that's read is a whole word of the line, and not the start of one that a # cut off.
pub spec fn has_whole_words(line: [u8]) -> Bool { words_of(line).is_prefix_of(line.word_list()) }

// A source or a component, as its line has to give it.
pub spec data Part {
  keyword: Text,
  name: Text,
  at: Int,
  extent: Extent?,
  margin: Int?,
  fan: Fan?,
  body: Body?,
}

pub spec fn source_part(source: Source) -> Part {
  Part {
    keyword: "source",
    name: source.name,
    at: source.position,
    extent: source.extent,
    margin: none,
    fan: source.fan,
    body: none,
  }
}

pub spec fn component_part(component: Component) -> Part {
  screen = Part {
    keyword: "screen",
    name: component.name,
    at: component.position,
    extent: none,
    margin: none,
    fan: none,
    body: none,
  }

  match component.kind {
    :slit(slit) => Part {
      ..screen,
      keyword: "slit",
      extent: slit.opening,
      margin: slit.body?.margin,
      body: slit.body,
    }
    :stop(stop) => Part { ..screen, keyword: "stop", extent: stop.extent, margin: stop.margin }
    :screen => screen
  }
}

pub type Key =
  | at
  | low
  | high
  | misalignment
  | margin
  | slope_low
  | slope_high
  | outer_low
  | outer_high

pub spec fn Part.number(self, key: Key) -> Int? {
  match key {
    :at => @at
    :low => (try @extent).low
    :high => (try @extent).high
    :misalignment => (try @extent).misalignment
    :margin => @margin
    :slope_low => (try @fan).low
    :slope_high => (try @fan).high
    :outer_low => (try @body).low
    :outer_high => (try @body).high
  }
}

// No word is ignored, and no number is made up, apart from a misalignment of 0.
pub spec fn describes(words: [List<u8>], part: Part) -> Bool {
  opaque

  words.size >= 2
    and words[0] == part.keyword.bytes
    and words[1] == part.name.bytes
    and (every at in 2..words.size {
      any key: Key {
        part.number(key) is some(number) and gives(words[at], key, number)
      }
    })
    and every key: Key {
      if part.number(key) is some(number) and (key != :misalignment or number != 0) {
        any at in 2..words.size { gives(words[at], key, number) }
      }
    }
}

// The word is KEY=NUMBER, where the number is in decimal and may be grouped in threes.
pub spec fn gives(word: [u8], key: Key, number: Int) -> Bool {
  opaque

  word.cut('=') is (label, some(digits))
    and label == key.name.bytes
    and parsed_int(digits.replace("_", "")) == number
    and underscores_mark_thousands(digits)
}

// Each underscore has one to three digits just before it, and exactly three just after it.
pub spec fn underscores_mark_thousands(number: [u8]) -> Bool {
  every at, byte in number {
    if byte == '_' {
      are_digits(number, at - 1, at)
        and not are_digits(number, at - 4, at)
        and are_digits(number, at + 1, at + 4)
        and not are_digits(number, at + 1, at + 5)
    }
  }
}

pub spec fn are_digits(text: [u8], from: Int, to: Int) -> Bool {
  0 <= from and to <= text.size and every at in from..to { text[at] is '0'..='9' }
}
