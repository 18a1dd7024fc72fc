import ./samples { catalog_of }

test "a file is judged by the releases before and after this one" {
  known = catalog_of(["Q 1: a=1 gone=1", "Q 2: a=2", "Q 3: a=3 later=1"])
  for (path, fingerprint, status) in [
    ("a", "1", Status.outdated),
    ("a", "2", :intact),
    ("a", "3", :newer),
    ("a", "e", :edited),
    ("gone", "1", :obsolete),
    ("gone", "2", :edited),
    ("later", "1", :newer),
    ("later", "e", :unknown),
    ("other", "1", :unknown),
  ] {
    expect judge(known.products[0], 1, path, fingerprint) == status
  }
}
