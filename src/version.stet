// The order of releases, which decides what's obsolete and which way an upgrade goes.

// Versions compare by these fields in turn, so 1.9 < 1.10 and 2.0-rc2 < 2.0-rc10 < 2.0 < 2.0-p1.
// `stage` is the position of a Stage.
pub data Order { numbers: List<u64>, stage: Int, stage_number: u64 }

Order is Ordered

// Earliest first.
type Stage = dev | alpha | beta | rc | unlabeled | patch

pub fn Order.is_prerelease(self) -> Bool { @stage < Int(Stage.unlabeled) }

// The message for `Problem.bad_version` lists these words.
table stage_named(word: Str) -> Stage? {
  "dev"                  => :dev
  "alpha"                => :alpha
  "beta"                 => :beta
  "rc"                   => :rc
  "patch" or "p" or "pl" => :patch
  else                   => none
}

const letters = ascii_set_where(c => c.is_letter())

// Reads numbers with dots between them, and an optional label, which is a stage's word and perhaps
// a number, as in 2.0-rc1 or 2.0-patch.1. Other words and styles give none, since a wrong guess at
// their order would reverse an upgrade.
pub fn order_of(version: Str) -> Order? {
  (dotted, label) = version.cut('-')
  var numbers = List<u64>()
  for number in dotted.split('.') { numbers.push(try number.to_u64()) }
  while numbers.last() == 0 { _ = numbers.pop() }  // 2.0 and 2.0.0 are the same version.

  some(text) = label else return Order { numbers, stage: Int(Stage.unlabeled), stage_number: 0 }
  end = text.skip(0, letters)
  stage = try stage_named(text[..end].lower_ascii())
  rest = text[end..]
  count = rest.strip_prefix(".") else rest.strip_prefix("-") else rest
  stage_number = if rest.is_empty() { u64(0) } else { try count.to_u64() }
  Order { numbers, stage: Int(stage), stage_number }
}

// Whatever the numbers, and however the label is spelled. Only a patch's words begin with p.
pub proof fn a_patch_follows_its_release(release: Str, patch: Str, label: Str) {
  require not release.has('-') and patch.cut('-') == (release, some(label))
  require label.starts_with("p") or label.starts_with("P")

  claim if order_of(release) is some(unpatched) and order_of(patch) is some(patched) {
    unpatched < patched
  }
}

test "versions rise" {
  rising = ["0", "0.9", "1.9", "1.10", "2.0-beta", "2.0-RC2", "2.0-rc10", "2.0", "2.0.1", "10"]
  orders = rising.filter_map(version => order_of(version))
  expect orders.size == rising.size
  for at in 1..orders.size { expect orders[at - 1] < orders[at] }
}

expect order_of("2") == order_of("2.0.0")
expect order_of(each("", "1.", "1..2", "v1", "1.0b", "1.0-", "1.0-2", "latest")) == none

test "a label's punctuation doesn't reverse an upgrade" {
  expect order_of(each("2.0-rc.1", "2.0-rc-1")) == order_of("2.0-rc1")
  expect order_of(each("2.0-rc1.1", "2.0-beta2a", "2.0-rc1+build5", "2.0-rc.")) == none
}
