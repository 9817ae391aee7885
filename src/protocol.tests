const refused = -1

// Returns every word of up to this many of the characters, including the empty one.
fn words_of(characters: Str, max_size: Int) -> List<Text> {
  if max_size == 0 { return [""] }
  shorter = words_of(characters, max_size - 1)
  [""] + characters.char_list().flat_map(first => shorter.map(rest => "{first}{rest}"))
}

test "a length or a speed is plain digits with up to two decimals, and means what it says" {
  var hundredths = Map<Text, Int>()
  for whole in words_of("01", 5) {
    for decimals in words_of("01", 2) {
      if whole.is_empty() and decimals.is_empty() { continue }
      value = (whole + decimals.pad_end(2, '0')).to_int() else panic("these are digits")
      hundredths["{whole}.{decimals}"] = value
      if decimals.is_empty() { hundredths[whole] = value }
    }
  }

  for word in words_of("01.,e+-", 5) {
    value = hundredths.get(word) else refused
    metres = parse_metres(word).units catch _ { refused }
    speed = parse_speed(word).units catch _ { refused }
    expect (word, metres) == (word, if value <= 100_000 { value } else { refused })
    expect (word, speed) == (word, if 100 <= value <= 20_000 { value } else { refused })
  }
}

test "a command's words are read whole, whatever white space and comment come with them" {
  typed = words_of("aß#", 3).filter(word => not word.is_empty() and not word.starts_with("#"))
  gap = each(" ", "\t", " \t ")
  comment = each("", "#", "#a", "# a", "## a#b #c")
  indent = each("", gap)
  expect command_words("{indent}{comment}").is_empty()
  for first in typed {
    for last in typed {
      command = "{indent}{first}{gap}{last}"
      for line in [command, "{command}{gap}{comment}"] {
        expect (line, command_words(line).join("|")) == (line, "{first}|{last}")
      }
    }
  }
}
