// The dares that the player has done, which the browser keeps, and the news of the latest throw.
import json
import storage
import ./keeper
import ./rules/book { Book }
import ./rules/dares { Dare, Feats }

// A dare that has just been done for the first time, or else done better.
pub data News { key dare: Dare, is_first: Bool }

// The slot only reads. To save, it first stores a note of its own, in room that a dare may need.
live saved = storage.slot("dares", Book(), on.outside_change: share())
pub var has_failed_to_save = false

// Two tabs that save at the same moment can overwrite each other. So each has its own copy too, and
// puts back whatever it hears has gone missing.
pub var book = @saved.value

// The book's edition when the pointer last let go.
var throw_edition = 0

pub var news = List<News>()

// Brings this tab's book and the saved one up to date with each other.
pub fn share() {
  // The dares are never left unsaved without asking for the swing's room.
  claim if @has_failed_to_save { keeper.give_way_to called }

  @saved.read_again()
  if @saved.value.edition > @book.edition { clear_news() }
  @book.merge(@saved.value)
  @has_failed_to_save = false

  // A needless save could overwrite another tab's.
  if @book == @saved.value { return }
  save()
  if @has_failed_to_save { keeper.give_way_to(() => save()) }
}

// What was there is set aside if it couldn't be read, and if there's room once the dares are in.
fn save() {
  claim before Storage.set(_, written, _) { written == "dares" or written == "dares.unread" }

  unread = if @saved.is_unreadable { Storage.get(:local, "dares") } else { none }
  @has_failed_to_save = not Storage.set(:local, "dares", json.encode(@book))
  if unread is some(text) and not @has_failed_to_save {
    _ = Storage.set(:local, "dares.unread", text)
  }
}

// Room may have been freed since, and the dares get it before the swing does.
pub fn retry_save() {
  if @has_failed_to_save { share() }
}

pub fn clear_news() { @news.clear() }

pub fn begin_throw() {
  clear_news()
  @throw_edition = @book.edition
}

// Takes in all that the latest throw has earned so far. A best can go on rising for many frames,
// but it's news only once.
pub fn credit(earned: Feats) {
  if @throw_edition != @book.edition or @book.feats.beaten_by(earned).is_empty() { return }

  // It isn't news if another tab got there first.
  share()
  before = @book.feats
  @book.enter(earned, @throw_edition)
  for dare in before.beaten_by(@book.feats) {
    if not @news.any(item => item.dare == dare) {
      @news.push(News { dare, is_first: before.best(dare) is none })
    }
  }

  share()
}

pub fn forget() {
  share()
  @book.forget()
  clear_news()
  share()
}
