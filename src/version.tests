// A label as a person reads it: its words and its numbers, whatever stands between them.
fn parts_of(label: Str) -> List<(Text, u64)> {
  label.bytes
    .chunks_by(byte => (byte.is_letter(), byte.is_digit()))
    .filter(run => run[0].is_letter() or run[0].is_digit())
    .map(run => if run.to_u64() is some(number) {
      ("", number)
    } else {
      (run.utf8_lossy(), u64(0))
    })
}

test "any two labels that are accepted are in the order of their words and numbers" {
  var labels: List<Text> = ["beta", "rc"]
  for _ in 0..3 {
    labels += labels.flat_map(
      label => ["1", "2", "10", "a", ".", "-", "+"].map(more => label + more)
    )
  }

  accepted = Set.of(labels).filter_map(label => (try order_of("2-{label}"), parts_of(label)))
  for (order, parts) in accepted {
    for (other_order, other_parts) in accepted {
      expect (order < other_order) == (parts < other_parts)
    }
  }
}
