import ../rules/boxes { at }

fn add_sheet(edit raster: Raster, left_z: F64, right_z: F64, owner: i32) {
  raster.fill(at(-4, 1, left_z), at(10, 1, right_z), at(10, 3, right_z), owner)
  raster.fill(at(-4, 1, left_z), at(-4, 3, left_z), at(10, 3, right_z), owner)
}

test "where two sheets pass through each other, each shows where it's nearer" {
  var raster = Raster(Frame { width: 6, height: 4 })
  add_sheet(edit raster, 70.0, -70.0, 1)
  add_sheet(edit raster, 0.0, 0.0, 2)
  rows = raster.owners.chunks(6)
    .map(row => row.map(owner => if owner < 0 { "." } else { "{owner}" }).join(""))
  expect rows == ["......", "111222", "111222", "......"]
  expect raster.owner_at(3.2, 1.9) == 2
  expect raster.owner_at(3.2, each(0.9, -1.0, 4.0)) is none
  expect raster.shows(at(5, 2, 0)) and not raster.shows(at(1, 2, 0))
}
