// The dares that the player has done, which the browser keeps, and the news of the latest throw.
import json
import storage
import ./keeper
import ./rules/book { Book }
import ./rules/dares { Dare, Feats }

// A dare that has just been done for the first time, or else done better.
pub data News { key dare: Dare, is_first: Bool }

// The slot only reads. To save, it first stores a note of its own, in room that a dare may need.
live saved = storage.slot("dares", Book(), on.outside_change: sync())
pub var has_failed_to_save = false

// Two tabs that save at the same moment can overwrite each other. So each has its own copy too, and
// puts back whatever it hears has gone missing.
pub var book = @saved.value

// The book's edition when the pointer last let go.
var throw_edition = 0

pub var news = List<News>()

// Brings this tab's book and the saved one up to date with each other. Every save goes through
// here, so calling it again is also how one that failed is retried.
pub fn sync() {
  // The dares are never left unsaved without asking for the swing's room.
  claim if @has_failed_to_save { keeper.give_way_to called }

  take_in_saved()

  // A needless save could overwrite another tab's.
  is_saved = @book == @saved.value or save() or keeper.give_way_to(() => save())
  @has_failed_to_save = not is_saved
}

// If the dares have been forgotten in another tab, the news of them goes too.
fn take_in_saved() {
  @saved.read_again()
  if @saved.value.edition > @book.edition { clear_news() }
  @book.merge(@saved.value)
}

// Returns whether the dares were saved. What was there is set aside if it couldn't be read, and if
// there's room once they're in.
fn save() -> Bool {
  claim before Storage.set(_, written, _) { written == "dares" or written == "dares.unread" }

  unread = if @saved.is_unreadable { Storage.get(:local, "dares") } else { none }
  if not Storage.set(:local, "dares", json.encode(@book)) { return false }
  if unread is some(text) { _ = Storage.set(:local, "dares.unread", text) }
  true
}

pub fn clear_news() { @news.clear() }

pub fn begin_throw() {
  clear_news()
  @throw_edition = @book.edition
}

// Takes in all that the latest throw has earned so far. A best can go on rising for many frames,
// but it's news only once.
pub fn credit(earned: Feats) {
  if @throw_edition != @book.edition or @book.feats.beaten_by(earned).is_empty() { return }

  // It isn't news if another tab got there first.
  sync()
  before = @book.feats
  @book.enter(earned, @throw_edition)
  for dare in before.beaten_by(@book.feats) {
    if not @news.any(item => item.dare == dare) {
      @news.push(News { dare, is_first: before.best(dare) is none })
    }
  }

  sync()
}

pub fn forget() {
  sync()
  @book.forget()
  clear_news()
  sync()
}
