import ./fixtures { catalog_of }

test "a catalog of several pages gives each body back" {
  names = List.filled_by(2 * page_size + 1, index => "N{index}")
  bodies =
    names.map(name => Body { kind: :comet, name, orbit: Orbit { perihelion: F64(name.size) } })
  catalog = catalog_of(bodies)
  expect catalog.count == bodies.size
    and every index, body in bodies { catalog.body(index) == body }
}
