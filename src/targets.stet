// The releases that staff name with --to.
import ./catalog { Catalog, Release }
import ./version

// For each product that has a target, the position of that release.
pub type Targets = Map<Size, Size>

pub table Reason | message: Str {
  not_listed     | "expected a listed release, as \"NAME VERSION\", or latest"
  named_twice    | "this product already has a target"
}

pub data Refusal { value: Text, reason: Reason }

// Each value is a release, or "latest" for all the products that the others don't name.
pub fn choose(values: [Text], known: Catalog) -> Targets {
  var chosen: Targets = Map()
  for value in values {
    if value == "latest" { continue }
    (product, release) = release_named(value, known)
      else fail Refusal { value, reason: :not_listed }
    if chosen.has(product) { fail Refusal { value, reason: :named_twice } }
    chosen[product] = release
  }

  if not values.has("latest") { return chosen }
  for at, product in known.products {
    if chosen.has(at) { continue }
    chosen[at] = product.releases.find_last_where(release => is_stable(release)) else continue
  }

  chosen
}

fn release_named(value: Str, known: Catalog) -> (Size, Size)? {
  (name, number) = value.trim().cut_last(' ')
  order = try version.order_of(try number)
  product = try known.products.find_where(each => each.name == name.trim())
  releases = known.products[product].releases
  (product, try releases.find_where(release => version.order_of(release.version) == order))
}

fn is_stable(release: Release) -> Bool {
  order = version.order_of(release.version) else panic("a listed version was accepted")
  not order.is_prerelease()
}
