// The player's one draft.
import json { Json }
import storage
import extra/undo

import ./curtain { Curtain }
import ./design { shortened }
import ./draft { Draft, Supply }
import ./fish { Fish }
import ./game

data SavedDraft is Json { name: Text = "", draft: Draft = Draft() }

live saved = storage.slot("draft", SavedDraft {})

// As with a round, these don't follow what another tab saves. The last to change them keeps them.
pub var name = @saved.value.name
pub var draft = @saved.value.draft
pub var history = undo.History<Draft>.new(max_steps: 200)

pub fn take_up() {
  @saved.read_again()

  // Undo mustn't erase what was done in another tab.
  if @saved.value.draft != @draft { @history.clear() }
  @name = @saved.value.name
  @draft = @saved.value.draft
}

pub fn rename(typed: Str) {
  @name = shortened(typed)
  save()
}

// Moves the fish that has this index, or places a new one if the index is past the last.
pub fn put_fish(index: Size, fish: Fish) {
  var next = @draft
  if index < next.school.size {
    next.move_fish(index, fish.at)
  } else {
    next.place_fish(fish.kind, fish.at)
  }

  change_to(next)
}

pub fn remove_fish(index: Size) {
  var next = @draft
  next.remove_fish(index)
  change_to(next)
}

pub fn pair_or_unpair(one: Size, other: Size) {
  var next = @draft
  if next.school[one].is_mate_of(next.school[other]) {
    next.unpair(one)
  } else {
    next.pair(one, other)
  }

  change_to(next)
}

pub fn put_curtain(slot: Size, curtain: Curtain) -> Bool {
  var next = @draft
  is_accepted = next.put_curtain(slot, curtain)
  change_to(next)
  is_accepted
}

pub fn remove_curtain(slot: Size) {
  var next = @draft
  if slot < next.curtains.size { next.remove_curtain(slot) }
  change_to(next)
}

pub fn switch_head_counts() {
  var next = @draft
  next.switch_head_counts()
  change_to(next)
}

pub fn provide(supply: Supply?) {
  var next = @draft
  next.provide(supply)
  change_to(next)
}

pub fn start_over() { change_to(Draft()) }

fn change_to(take next: Draft) {
  if next == @draft { return }
  @history.record(@draft)
  @draft = next
  save()
}

pub fn go_back() {
  if @history.undo(edit @draft) { save() }
}

pub fn go_forward() {
  if @history.redo(edit @draft) { save() }
}

fn save() {
  @saved.set(SavedDraft { name: @name, draft: @draft })
  game.bookmark_the_draft()
}
