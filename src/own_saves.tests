test "a copy may save over its own file, but not take back a save that another could have seen" {
  var own = OwnSaves.of([1])
  own.add_unconfirmed([2])
  (held, contents, expected): (List<u8>?, List<u8>, Permission) = each(
    ([1], [3], :granted),
    ([2], [2], :granted),
    ([2], [3], :only_in_locked_folder),
    ([3], [3], :refused),  // Another copy has made the very same save.
    ([4], [3], :refused),
    (none, [3], :refused),
  )

  expect own.permission(held, contents) == expected
}
