// Words the result for support staff.
import ./catalog { Catalog }
import ./locate { Installation, Layout, Reading }

pub fn render(layout: Layout, known: Catalog) -> Text {
  layout.installations.map(found => heading(found, known) + "\n").sorted().join("")
}

fn heading(installation: Installation, known: Catalog) -> Text {
  folder = if installation.root.is_empty() { "./" } else { installation.root[..] }
  names = installation.readings.map(reading => describe(reading, known)).join(" or ")
  "{folder}: {names}"
}

fn describe(reading: Reading, known: Catalog) -> Text {
  product = known.products[reading.product]
  name = "{product.name} {product.releases[reading.release].version}"
  if reading.upgraded_from.is_empty() { return name }
  origins = reading.upgraded_from.map(origin => product.releases[origin].version).join(" or ")
  "{name} (unfinished upgrade from {origins})"
}
