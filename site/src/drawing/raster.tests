import ../testing/meshes { at }

fn add_sheet(edit raster: Raster, left_z: F64, right_z: F64, owner: i32) {
  raster.fill(at(-4, 1, left_z), at(10, 1, right_z), at(10, 3, right_z), owner)
  raster.fill(at(-4, 1, left_z), at(-4, 3, left_z), at(10, 3, right_z), owner)
}

test "where two sheets pass through each other, each shows where it's nearer" {
  var raster = Raster(Frame { width: 6, height: 4 })
  add_sheet(edit raster, 70.0, -70.0, 1)
  add_sheet(edit raster, 0.0, 0.0, 2)
  rows = raster.owners.chunks(6)
    .map(row => row.map(owner => if owner < 0 { "." } else { "{owner}" }).join(""))
  expect rows == ["......", "111222", "111222", "......"]
  expect raster.owner_at(3.2, 1.9) == 2
  expect raster.owner_at(3.2, each(0.9, -1.0, 4.0)) is none
  expect raster.shows(at(5, 2, 0)) and not raster.shows(at(1, 2, 0))
}

type Corner = (u8, u8, i8)

fn spot_at(corner: Corner) -> Spot {
  at(F64(corner.0) / 3.0 - 5.0, F64(corner.1) / 32.0 - 1.0, F64(corner.2))
}

test "passing over strips that are hidden changes no pixel" (
  drawn: List<(Corner, Corner, Corner)>,
) {
  frame = Frame { width: 70, height: 5 }
  var raster = Raster(frame)
  var owners = List.filled(350, i32(nothing)), nearness = List.filled(350, -F32.infinity())
  for owner, corners in drawn {
    (a, b, c) = (spot_at(corners.0), spot_at(corners.1), spot_at(corners.2))
    raster.fill(a, b, c, i32(owner))
    scan(frame, a, b, c, (row, left, right, first_z, slope) => {
      for column in left..right {
        (pixel, z) = (70 * row + column, first_z + F64(column) * slope)
        if z > F64(nearness[pixel]) + tie {
          (nearness[pixel], owners[pixel]) = (F32(z), i32(owner))
        }
      }
    })
  }

  expect raster.owners == owners and raster.nearness == nearness
}
