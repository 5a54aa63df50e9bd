// The ways of the browser's storage, which every tab shares, and which may be full, cleared or
// written over at any time. What can happen to the dog is in kennel.stet.
import json { Json }
import storage

// Stet can check that old saves still open only if the slot's key is a constant.
const save_key = "dog"

// A value that there was no room to save, and whether the save that it was meant for could be read.
data Unsaved<T> { value: T, was_unreadable: Bool }

// The page's one save. It's a helper, so that only its owner can write it. The slot needs `blank`,
// which is never given out.
pub helper browser_save<T: Json + Equal + Copy + Owned>(blank: T) {
  // The slot only reads, since one that has failed to save stops following the other tabs.
  live slot = storage.slot(save_key, blank, on.outside_change: @unsaved = none)
  pub live is_unreadable = @slot.is_unreadable

  // When the save turns unreadable, the slot holds on to its last value, and reports no outside
  // change.
  live in_storage: T? = if @is_unreadable { none } else { @slot.found }

  // This lasts for as long as the save stays as it was.
  var unsaved: Unsaved<T>? = none

  // What this tab goes by. It's none if there's nothing to read, and nothing waiting to be saved.
  pub live in_this_tab: T? = match @unsaved {
    some(unsaved) if unsaved.was_unreadable == @is_unreadable => unsaved.value
    else => @in_storage
  }

  // This is set by each change that can't be saved, and outlasts the change if that's dropped.
  pub var warns_of_unsaved = false

  pub fn dismiss_warning() { @warns_of_unsaved = false }

  // A tab that the browser has frozen may not have heard of the newest save.
  pub fn catch_up() { @slot.read_again() }

  pub fn has_unsaved_changes() -> Bool { @in_this_tab != @in_storage }

  // Returns false, and leaves the value as it was, if there's no room.
  pub fn write(value: T) -> Bool {
    if @is_unreadable {
      unread = Storage.get(:local, save_key)
      if not Storage.set(:local, "{save_key}.unread", unread) { return false }
    }

    if not Storage.set(:local, save_key, json.encode(value)) { return false }
    @slot.read_again()
    @unsaved = none
    @warns_of_unsaved = false
    true
  }

  // If there's no room, this tab goes on with the value, which waits for the next write.
  pub fn write_or_hold(value: T) {
    if write(value) { return }
    @unsaved = Unsaved { value, was_unreadable: @is_unreadable }
    @warns_of_unsaved = true
  }
}
