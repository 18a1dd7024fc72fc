import ./samples { catalog_of }

// Gives the targets in order of product.
fn chosen(values: List<Text>) -> Text {
  known = catalog_of([
    "Forms 1-dev: a=1",
    "Forms 1-alpha: a=1",
    "Forms 1-beta1: a=1",
    "Forms 1-RC1: a=1",
    "Quill 2.0-p1: a=1",
    "Quill 3.0-rc1: a=1",
    "Quill 2.0: a=1",
    "Snap Grid 1.10: a=1",
    "Snap Grid 1.9: a=1",
  ])

  choose(values, known)
    .map(
      (at, release) => "{known.products[at].name} {known.products[at].releases[release].version}"
    )
    .sorted()
    .join(", ")
}

test "a target's version may have any accepted spelling" {
  expect chosen([each("Quill 2.0-p1", "Quill 2-PATCH.1", " Quill  2.0.0-pl-1 ")]) == "Quill 2.0-p1"
  expect chosen(["Snap Grid 1.9", "Forms 1-dev0"]) == "Forms 1-dev, Snap Grid 1.9"
  expect chosen([]) == ""
}

test "latest is the highest stable release, if any, of each product that isn't named" {
  expect chosen(["latest"]) == "Quill 2.0-p1, Snap Grid 1.10"
  expect chosen(["latest", "Quill 3-rc1", "latest"]) == "Quill 3.0-rc1, Snap Grid 1.10"
  expect chosen(["Snap Grid 1.9", "latest"]) == "Quill 2.0-p1, Snap Grid 1.9"
}

test "anything but a listed release is refused" {
  for value in ["", "Quill", "2.0", "Quill 3", "Quill 1.9", "quill 2", "Grid 1.9", "Quill latest"] {
    expect chosen([value]) fails Refusal { reason: :not_listed, .. }
  }
}

test "a product can't be named twice" {
  expect chosen(["Quill 2", "latest", each("Quill 2", "Quill 2-p1")]) fails Refusal {
    reason: :named_twice,
    ..,
  }
}
