import ./samples { rising_versions, stage_words }

// A label as a person reads it: its words and its numbers, whatever stands between them.
fn parts_of(label: Str) -> List<(Text, u64)> {
  label.bytes
    .chunks_by(byte => (byte.is_letter(), byte.is_digit()))
    .filter(run => run[0].is_letter() or run[0].is_digit())
    .map(run => if run.to_u64() is some(number) {
      ("", number)
    } else {
      (run.utf8_lossy(), u64(0))
    })
}

// The place of the label's first word, and then its other parts.
fn reading_of(label: Str) -> (Int, List<(Text, u64)>) {
  parts = parts_of(label)
  place = stage_words.find_where(words => words.has(parts[0].0))
  (place else panic("{label} was accepted, and has no place"), copy parts[1..])
}

test "any two labels that are accepted are in the order of their words and numbers" {
  var labels = stage_words.flat_map(words => copy words)
  for _ in 0..3 {
    labels += labels.flat_map(
      label => ["1", "2", "10", "a", ".", "-", "+"].map(more => label + more)
    )
  }

  accepted = Set.of(labels).filter_map(label => (try order_of("2-{label}"), reading_of(label)))
  for (order, parts) in accepted {
    for (other_order, other_parts) in accepted {
      expect (order < other_order) == (parts < other_parts)
    }
  }
}

test "versions of every kind rise, and all of a version's spellings are equal" {
  rising = rising_versions()
  orders = rising.filter_map(spellings => order_of(spellings[0]))
  expect orders.size == rising.size
  for at, order in orders {
    expect orders[..at].all(earlier => earlier < order)
    for spelling in rising[at] { expect order_of(spelling) == order }
  }
}

test "a word is accepted only if it has a place" {
  known = stage_words.flat_map(words => copy words)
  var words: List<Text> = ["final", "stable", "release", "hotfix", "preview"]

  // All that are a letter or two longer than nothing, or than the start of a known word.
  for word in known {
    for end in 0..=word.size { words.push_unique(word[..end]) }
  }

  alphabet = "abcdefghijklmnopqrstuvwxyz".char_list()
  for _ in 0..2 {
    words += words.flat_map(word => alphabet.map(letter => "{word}{letter}"))
  }

  for word in words {
    for ending in ["", "1"] {
      expect (order_of("2-{word}{ending}") is not none) == known.has(word)
    }
  }
}
