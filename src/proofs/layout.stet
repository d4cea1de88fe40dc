// What ties a line's words to its entry, and the entry to the part that's made from it.
part of layout

// The values are just those that the first `count` words give, after the keyword and the name.
spec fn are_values_of(values: Map<Key, Micrometers>, words: [List<u8>], count: Int) -> Bool {
  require count <= words.size

  (every at in 2..count {
    any key: Key {
      values.get(key) is some(number) and gives(words[at], key, number)
    }
  })
    and every key, number in values {
      any at in 2..count { gives(words[at], key, number) }
    }
}

spec fn Entry.is_read_from(self, words: [List<u8>]) -> Bool {
  words.size >= 2
    and words[0] == @keyword.name.bytes
    and words[1] == @name.bytes
    and are_values_of(@values, words, words.size)
    and every key, _ in @values { takes(@keyword, key) }
}

spec fn Entry.makes(self, part: Part) -> Bool {
  part.keyword == @keyword.name and part.name == @name and every key: Key {
    if not takes(@keyword, key) {
      part.number(key) is none
    } else if @values.get(key) is some(number) {
      part.number(key) == number
    } else if key == :misalignment {
      part.number(key) == 0
    } else {
      part.number(key) is none
    }
  }
}

proof fn entry_is_described(words: [List<u8>], entry: Entry, part: Part) {
  require entry.is_read_from(words), entry.makes(part)
  claim describes(words, part)
}

spec fn last_part(beamline: Beamline) -> Part {
  if beamline.components.last() is some(component) {
    component_part(component)
  } else {
    source_part(beamline.source)
  }
}

// There's one more part than there was, and the earlier ones haven't changed.
spec fn has_one_more(after: Beamline, before: Beamline?) -> Bool {
  earlier = before else return after.components.is_empty()
  after.source == earlier.source
    and after.components.size == earlier.components.size + 1
    and earlier.components.is_prefix_of(after.components)
}

spec fn is_read_so_far(lines: [Str], beamline: Beamline?) -> Bool {
  if beamline is some(started) { are_parts_of(lines, started) } else { lines.is_empty() }
}

proof fn one_more_line(lines: [Str], line: Str, entry: Entry, before: Beamline?, after: Beamline?) {
  require is_read_so_far(lines, before), entry.is_read_from(words_of(line))
  require after is some(grown) and has_one_more(grown, before) and entry.makes(last_part(grown))
  claim is_read_so_far(lines + [line], after)

  if after is some(grown) { entry_is_described(words_of(line), entry, last_part(grown)) }
}

// Nothing that comes after white space can lengthen a word before it.
proof fn words_stay_whole(text: [u8], rest: [u8]) {
  require if text.last() is some(byte) { byte.is_space() }
  decreases text.size
  claim text.word_list().is_prefix_of((text + rest).word_list())

  start = text.word_start(0)
  if start < text.size {
    end = text.word_end(start + 1)
    words_stay_whole(text[end..], rest)
  }
}
