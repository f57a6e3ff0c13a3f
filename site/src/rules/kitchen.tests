test "the table is there on its last night, and leaves a bare patch on the next" {
  expect on(:tuesday).fixtures.any(it => it.thing == :worktable)
  expect bare_patches(:tuesday).is_empty()
  expect not on(:wednesday).fixtures.any(it => it.thing == :worktable)
  expect bare_patches(:wednesday) == [block(360, 420, 220, 100)]
}

test "nothing stands within 15 units of the bowl" {
  kitchen = on(each(Night.all))
  for fixture in kitchen.fixtures {
    if fixture.thing != :bowl { expect fixture.shape.gap(kitchen.bowl) > bowl_radius + 15.0 }
  }
}
