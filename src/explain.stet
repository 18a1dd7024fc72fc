// The whole analysis, from a listing to what the report says.
import ./attribute { File }
import ./catalog { Catalog }
import ./checksums { Listing }
import ./gaps { Gap }
import ./locate { Layout }
import ./site_path { Folder }
import ./upgrade

pub data Explanation {
  layout: Layout,
  files: List<File>,
  gaps: List<List<Gap>>,  // One list for each of the layout's installations.
  actions: List<upgrade.Action>,
}

// `named_uploads` are upload folders that staff know of.
pub fn explain(listing: Listing, known: Catalog, named_uploads: [Folder]) -> Explanation {
  layout = locate.locate(listing, known)
  files = attribute.attribute(listing, known, layout, named_uploads)
  lacking = gaps.find(listing, files, known, layout)
  actions = upgrade.plan(files, lacking, known, layout)
  Explanation { layout, files, gaps: lacking, actions }
}
