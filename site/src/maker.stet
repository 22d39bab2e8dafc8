// The player's one draft.
import json { Json }
import storage

import ./design { shortened }
import ./draft { Draft, Supply, max_curtains }
import ./fish { Fish }
import ./mode { Change, Scene }
import ./progress
import ./undoable { Undoable }

data SavedDraft is Json { name: Text = "", draft: Draft = Draft() }

live saved = storage.slot("draft", SavedDraft {})

// As with a round, these don't follow what another tab saves. The last to change them keeps them.
pub var name = @saved.value.name
var undoable = Undoable(@saved.value.draft)

pub live draft = @undoable.value

// The maker can lay five curtains, whatever the draft provides. It has no hints, and is never won.
pub live scene = Scene {
  school: @draft.school,
  head_counts: @draft.head_counts,
  curtains: @draft.curtains,
  curtain_limit: max_curtains,
  solution: [],
  is_won: false,
  can_clear: @draft != Draft(),
  can_undo: @undoable.can_undo(),
  can_redo: @undoable.can_redo(),
}

pub fn take_up() {
  @saved.read_again()
  @name = @saved.value.name

  // Undo mustn't erase what was done in another tab.
  if @saved.value.draft != @draft { @undoable = Undoable(@saved.value.draft) }
  progress.turn_to_the_draft()
}

pub fn apply(change: Change) {
  has_changed = match change {
    :put_curtain(slot, curtain) => @undoable.change(it => _ = it.put_curtain(slot, curtain))
    :remove_curtain(slot) => @undoable.change(it => {
      if slot < it.curtains.size { it.remove_curtain(slot) }
    })
    :clear => @undoable.change(it => it = Draft())
    :undo => @undoable.go_back()
    :redo => @undoable.go_forward()
  }

  if has_changed { save() }
}

pub fn rename(typed: Str) {
  @name = shortened(typed)
  save()
}

// Moves the fish that has this index, or places a new one if the index is past the last.
pub fn put_fish(index: Size, fish: Fish) {
  revise(it => {
    if index < it.school.size {
      it.move_fish(index, fish.at)
    } else {
      it.place_fish(fish.kind, fish.at)
    }
  })
}

pub fn remove_fish(index: Size) { revise(it => it.remove_fish(index)) }

pub fn pair_or_unpair(one: Size, other: Size) {
  revise(it => {
    if it.school[one].is_mate_of(it.school[other]) { it.unpair(one) } else { it.pair(one, other) }
  })
}

pub fn switch_head_counts() { revise(it => it.switch_head_counts()) }

pub fn provide(supply: Supply?) { revise(it => it.provide(supply)) }

fn revise<E>(how: fn(edit Draft) fails E) fails E {
  if @undoable.change(how) { save() }
}

fn save() {
  @saved.set(SavedDraft { name: @name, draft: @draft })
  progress.turn_to_the_draft()
}
