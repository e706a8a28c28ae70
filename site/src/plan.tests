import ./valley/valley { Valley }

// These figures were recorded, and not worked out. If they change, what people have saved will be
// drawn over different ground, so give the new valley a new name.
test "the named valleys stay as they are" {
  valleys = ValleyName.all.map(name => Valley.numbered(name.number))
  expect valleys.map(
    it => (it.basin.drainage.heights.sum(), it.start.count(cover => cover == :field))
  ) == [(132308512, 1691), (132692395, 1855), (133049553, 1806), (131347822, 1794)]
}
