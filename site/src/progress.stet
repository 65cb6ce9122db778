// The dares that the player has done, which the browser keeps, and the news of the latest throw.
import storage
import ./rules/book { Book }
import ./rules/dares { Dare, Feats }

// A dare that has just been done for the first time, or else done better.
pub data News { key dare: Dare, is_first: Bool }

live saved = storage.slot("dares", Book(), shows_notice: false, on.outside_change: share())
pub live has_failed_to_save = @saved.has_failed

// Two tabs that save at the same moment can overwrite each other. So each has its own copy too, and
// puts back whatever it hears has gone missing.
pub var book = @saved.value

// The book's edition when the pointer last let go.
var throw_edition = 0

pub var news = List<News>()

// Brings this tab's book and the saved one up to date with each other.
pub fn share() {
  @saved.read_again()
  if @saved.value.edition > @book.edition { clear_news() }
  @book.merge(@saved.value)

  // A needless save could overwrite another tab's.
  if @book == @saved.value and not @saved.has_failed { return }
  known = @book
  @saved.change(it => it.merge(known))
}

pub fn clear_news() { @news.clear() }

pub fn begin_throw() {
  clear_news()
  @throw_edition = @book.edition
}

// Takes in all that the latest throw has earned so far. A best can go on rising for many frames,
// but it's news only once.
pub fn credit(earned: Feats) {
  if @throw_edition != @book.edition or @book.feats.beaten_by(earned).is_empty() { return }

  // It isn't news if another tab got there first.
  share()
  before = @book.feats
  @book.enter(earned, @throw_edition)
  for dare in before.beaten_by(@book.feats) {
    if not @news.any(item => item.dare == dare) {
      @news.push(News { dare, is_first: before.best(dare) is none })
    }
  }

  share()
}

pub fn forget() {
  share()
  @book.forget()
  clear_news()
  share()
}
