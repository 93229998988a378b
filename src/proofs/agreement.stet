// When two catalogs are alike to one supplier, which is what privacy.stet's proofs suppose.
part of catalog

// Whether both have the same rows under this supplier's name. Their other rows may be anything.
pub spec fn Catalog.agrees_with(self, other: Catalog, supplier: Str) -> Bool {
  (every code: Text {
    @components.row((supplier, code)) == other.components.row((supplier, code))
  })
    and every code: Text {
      every number: Int {
        @declarations.row((supplier, code, number))
          == other.declarations.row((supplier, code, number))
      }
    }
}

// Where two catalogs agree, a supplier's walks are proved to have the same rows in both. The store
// doesn't claim that it then cuts the same page from them, so the privacy proof has to suppose it.
pub spec fn Catalog.pages_as(
  self,
  other: Catalog,
  caller: SignedIn<Text>,
  id: ComponentId,
  paging: Paging,
) -> Bool {
  identical(@page_of_components(caller, paging), other.page_of_components(caller, paging))
    and (id.supplier != caller.id
      or identical(@page_of_revisions(id, paging), other.page_of_revisions(id, paging)))
}
