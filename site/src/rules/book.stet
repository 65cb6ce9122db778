// What's kept of the dares, and how two tabs' copies of it are put together.
import json { Json }
import ./dares { Dare, Feats, is_drawn_from, keeps }

// Forgetting the dares begins a new edition. That's how a tab tells dares that were forgotten from
// ones that another tab hasn't heard of yet.
pub type Book { pub readonly edition: Int = 0, pub readonly feats: Feats = Feats() }
  // Within an edition nothing is lost, and an old edition never comes back.
  claim every method { follows(old self, self) }

pub Book is Json

pub fn Book.new() -> Book { Book {} }

pub spec fn follows(before: Book, after: Book) -> Bool {
  after.edition > before.edition
    or (after.edition == before.edition and keeps(before.feats, after.feats))
}

// Adds what was earned in this edition. Anything from another one is ignored.
pub fn Book.enter(edit self, earned: Feats, edition: Int) {
  claim @edition == old @edition and is_drawn_from(@feats, old @feats, earned)
  claim if edition == @edition { keeps(earned, @feats) } else { identical(self, old self) }

  if edition == @edition { @feats.merge(earned) }
}

pub fn Book.merge(edit self, other: Book) {
  // Neither copy loses anything, unless the other has been forgotten since, and nothing is made up.
  claim follows(other, self) and @edition == max(old @edition, other.edition)
  claim is_drawn_from(@feats, old @feats, other.feats)

  // What has been forgotten stays so.
  claim if other.edition < old @edition { identical(self, old self) }
  claim if other.edition > old @edition { identical(self, other) }

  if other.edition > @edition { self = other } else { @enter(other.feats, other.edition) }
}

pub fn Book.forget(edit self) {
  claim @edition > old @edition and every dare: Dare { @feats.best(dare) is none }

  self = Book { edition: @edition + 1 }
}
