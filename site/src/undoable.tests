test "a change is one step, unless it fails or changes nothing" {
  var count = Undoable(1)
  expect not count.change(it => it = 1) and not count.can_undo()
  expect count.change(it => it = 2) and count.go_back() and count.value == 1
  expect count.change(it => spoil(edit it)) fails Spoiled {}
  expect count.value == 1 and not count.go_back()
  expect count.go_forward() and count.value == 2 and not count.can_redo()
}

type Spoiled {}

fn spoil(edit count: Int) {
  count = -1
  fail Spoiled {}
}

test "Undo reaches back 200 steps" {
  var count = Undoable(0)
  for _ in 0..201 { _ = count.change(it => it += 1) }
  while count.can_undo() { _ = count.go_back() }
  expect count.value == 1
}
