// The dares that the player has done, and the news of the latest throw.
import ./rules/dares { Dare, Feats }

// A dare that has just been done for the first time, or else done better.
pub data News { key dare: Dare, is_first: Bool }

pub var feats = Feats()
pub var news = List<News>()

pub fn clear_news() { @news.clear() }

// Takes in all that the latest throw has earned so far. A best can go on rising for many frames,
// but it's news only once.
pub fn credit(earned: Feats) {
  gains = @feats.beaten_by(earned)
  if gains.is_empty() { return }
  for dare in gains {
    if not @news.any(item => item.dare == dare) {
      @news.push(News { dare, is_first: @feats.best(dare) is none })
    }
  }

  @feats.merge(earned)
}
