fn joint_of_first_side(rings: List<Ring>) -> Joint {
  surface = Surface(rings)
  surface.joint(surface.faces[0][0])
}

expect joint_of_first_side([[0, 1, 2]]) == :open
expect joint_of_first_side([[0, 1, 2], [0, 3, 1]]) == :agreeing
expect joint_of_first_side([[0, 1, 2], [1, 3, 0]]) == :clashing
expect joint_of_first_side([[0, 1, 2], [1, 0, 3], [1, 0, 4]]) == :crowded

test "a face can't seal an edge by running along it twice" {
  expect joint_of_first_side([[0, 1, 0, 2]]) == :doubled_back
  expect joint_of_first_side([[0, 1, 0, 2], [1, 0, 3]]) == :doubled_back
}
