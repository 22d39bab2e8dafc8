import extra/undo

const max_steps = 200

// A board or a draft, with its steps for Undo and Redo. Each method that edits it returns whether
// the value changed, and so has to be saved.
pub type Undoable<T> { pub readonly value: T, history: undo.History<T> }

pub fn Undoable.new<T>(take value: T) -> Undoable<T> {
  Undoable { value, history: undo.History<T>.new(max_steps: max_steps) }
}

pub fn Undoable.can_undo(self) -> Bool { @history.can_undo() }

pub fn Undoable.can_redo(self) -> Bool { @history.can_redo() }

// A change that fails, or leaves the value as it was, makes no step.
pub fn Undoable.change<T: Copy + Equal, E>(edit self, how: fn(edit T) fails E) -> Bool fails E {
  var next = @value
  how(edit next)
  if next == @value { return false }
  @history.record(replace(edit @value, next))
  true
}

pub fn Undoable.go_back(edit self) -> Bool { @history.undo(edit @value) }

pub fn Undoable.go_forward(edit self) -> Bool { @history.redo(edit @value) }
