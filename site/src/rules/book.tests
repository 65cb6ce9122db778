import ./dares { Thrown, feats_of }

// What two tabs might do, in any order. `hear` takes in what the other tab has.
type Move = throw(is_first: Bool, speed: u8) | forget(is_first: Bool) | hear(is_first: Bool)

test "tabs that hear each other end up with all that either earned since the last forgetting" (
  moves: List<Move>,
) {
  var books = [Book(), Book()], throws = List<(Int, Int)>()
  for move in moves {
    match move {
      :throw(is_first, speed) => {
        edition = books[Int(is_first)].edition
        books[Int(is_first)].enter(feats_of([Thrown { changes: (1, 1), speed }]), edition)
        throws.push((edition, speed))
      }
      :forget(is_first) => books[Int(is_first)].forget()
      :hear(is_first) => books[Int(is_first)].merge(copy books[Int(not is_first)])
    }
  }

  books[0].merge(copy books[1])
  books[1].merge(copy books[0])
  speeds = throws.filter(throw => throw.0 == books[0].edition).map(throw => throw.1)
  expect books[0] == books[1]
  expect books[0].feats.best(:just_enough) == speeds.filter(speed => speed < 100).min()
  expect books[0].feats.done().has(:over) == not speeds.is_empty()
}

test "what was earned before the dares were forgotten can't be entered after" {
  var book = Book()
  book.forget()
  book.enter(feats_of([Thrown { changes: (1, 1) }]), 0)
  expect book.feats.done() == []
}
