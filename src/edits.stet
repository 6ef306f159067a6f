// Settles tracked edits as the novelist directs.
import ./changes { Change }
import ./pieces { Piece }

pub type Verdict = accept | reject

// `accepted` and `rejected` name people, and `others` is for the edits of everyone else.
pub data Directions {
  accepted: List<Text> = [],
  rejected: List<Text> = [],
  others: Verdict? = none,
  keeps_formatting: Bool = false,
}

pub type Unsettled =
  | undirected(author: Text)
  | contradicted(author: Text)
  | no_such_author(name: Text, authors: List<Text>)
  | formatting_rejected(author: Text)

pub Unsettled is Shown {
  fn text(self) -> LogLine {
    match self {
      :undirected(author) =>
        "{author} has tracked edits. Settle them with --accept NAME, --reject NAME or --edits"
      :contradicted(author) => "{author} is named by both --accept and --reject"
      :no_such_author(name, []) => "{name} has no tracked edits, and nor has anyone else"
      :no_such_author(name, authors) =>
        "{name} has no tracked edits. Those who do: {authors.join(", ")}"
      :formatting_rejected(author) =>
        "the file can't undo the formatting by {author}. Undo it by hand, or add --keep-formatting"
    }
  }
}

fn Directions.verdict(self, change: Change) -> Verdict? {
  if change.kind == :formatting and @keeps_formatting { return :accept }
  if @rejected.has(change.author) { return :reject }
  if @accepted.has(change.author) { :accept } else { @others }
}

table survives(kind: changes.Kind, verdict: Verdict?) -> Bool {
  :insertion or :formatting | :accept => true
  :deletion                 | :reject => true
  _                         | _       => false
}

// Whether she asked for this edit to be made, or for it to be undone.
spec fn is_wanted(change: Change, directions: Directions) -> Bool {
  (change.kind == :formatting and directions.keeps_formatting)
    or (not directions.rejected.has(change.author)
      and (directions.accepted.has(change.author) or directions.others == :accept))
}

spec fn is_refused(change: Change, directions: Directions) -> Bool {
  directions.rejected.has(change.author)
    or (not directions.accepted.has(change.author) and directions.others == :reject)
}

spec fn belongs(piece: Piece, directions: Directions) -> Bool {
  every change in piece.changes {
    if change.kind == :deletion {
      is_refused(change, directions)
    } else {
      is_wanted(change, directions)
    }
  }
}

pub fn settle(all: [Piece], directions: Directions) -> List<Piece> {
  // What's left is exactly what she chose to keep, unchanged and in order.
  claim if succeeds {
    identical(result, all.filter(piece => belongs(piece, directions)))
  }

  // Nothing is settled without her say.
  claim if succeeds {
    every piece in all {
      every change in piece.changes {
        is_wanted(change, directions) or is_refused(change, directions)
      }
    }
  }

  // Accepting everything always works.
  claim if directions.others == :accept
      and directions.accepted.is_empty()
      and directions.rejected.is_empty() {
    succeeds
  }

  // The harm: nothing is left that was added by someone whose edits she rejected.
  claim if succeeds {
    every piece in result {
      every change in piece.changes {
        not (change.kind == :insertion and directions.rejected.has(change.author))
      }
    }
  }

  check_names(all, directions)
  for piece in all {
    for change in piece.changes { check_change(change, directions) }
  }

  all.filter(
    piece => piece.changes.all(change => survives(change.kind, directions.verdict(change)))
  )
}

// A misspelled name would leave that person's edits to `others`, against her wishes.
fn check_names(all: [Piece], directions: Directions) {
  var authors = Set<Text>()
  for piece in all {
    for change in piece.changes { authors.add(change.author) }
  }

  for name in directions.accepted + directions.rejected {
    if not authors.has(name) { fail Unsettled.no_such_author(name, authors.keys()) }
    if directions.accepted.has(name) and directions.rejected.has(name) {
      fail Unsettled.contradicted(name)
    }
  }
}

fn check_change(change: Change, directions: Directions) {
  verdict = directions.verdict(change) else fail Unsettled.undirected(change.author)

  // The file doesn't record what the formatting was before.
  if change.kind == :formatting and verdict == :reject {
    fail Unsettled.formatting_rejected(change.author)
  }
}
