// The bodies that were entered.
import ./orbit { Orbit }

pub type Kind = planet | comet | asteroid

pub data Body { kind: Kind, name: Str, orbit: Orbit }

// The bodies in the order that they were entered. They're kept in pages, since a list that grows
// leaves its old copies behind in memory.
pub type Catalog { pub readonly count: Size = 0, pages: List<Page> = [] }

// Its names are end to end in one text.
type Page {
  kinds: List<Kind> = [],
  orbits: List<Orbit> = [],
  names: Text = "",
  name_ends: List<Size> = [],
}

const page_size = 256

pub fn is_earths_name(name: Str) -> Bool { name.equals_no_case_ascii("Earth") }

pub fn Body.is_named_earth(self) -> Bool { is_earths_name(@name) }

pub fn Body.is_earth(self) -> Bool { @kind is :planet and @is_named_earth() }

pub fn Catalog.name(self, index: Size) -> Str {
  page = @pages[index / page_size]
  at = index % page_size
  page.names[if at == 0 { 0 } else { page.name_ends[at - 1] }..page.name_ends[at]]
}

pub fn Catalog.body(self, index: Size) -> Body {
  page = @pages[index / page_size]
  Body {
    kind: page.kinds[index % page_size],
    name: @name(index),
    orbit: page.orbits[index % page_size],
  }
}

pub fn Catalog.new() -> Catalog { Catalog {} }

pub fn Catalog.push(edit self, body: Body) {
  claim @count == old @count + 1

  if @count % page_size == 0 { @pages.push(Page {}) }
  edit page = @pages[@count / page_size]
  page.kinds.push(body.kind)
  page.orbits.push(body.orbit)
  page.names.add(body.name)
  page.name_ends.push(page.names.size)
  @count += 1
}
