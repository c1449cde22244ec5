test "a group's members are listed in ascending order" {
  groups = Groups.new([2, none, 0, 2, 2], 3)
  var members: List<Int> = [9]
  groups.list_members(2, edit members)
  expect members == [0, 3, 4]
  groups.list_members(1, edit members)
  expect members.is_empty()
}
