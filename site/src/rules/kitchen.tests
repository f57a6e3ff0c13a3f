test "the table is there on its last night, and leaves a bare patch on the next" {
  expect on(:tuesday).fixtures.any(it => it.thing == :worktable)
  expect bare_patches(:tuesday).is_empty()
  expect not on(:wednesday).fixtures.any(it => it.thing == :worktable)
  expect bare_patches(:wednesday) == [block(360, 420, 220, 100)]
}

test "the lid has room to land on every side of the bowl" {
  kitchen = on(each(Night.all))
  for fixture in kitchen.fixtures {
    if fixture.thing != :bowl { expect fixture.shape.gap(kitchen.bowl) > bowl_radius + 15.0 }
  }
}
