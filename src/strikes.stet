// Keeps two words apart if she struck through all that was between them, with both spaces. The
// struck text may be in many pieces, and which of them are left depends on her edits.
import unicode
import ./characters { is_alphanumeric }
import ./pieces { Piece }

// How much of a word, a struck space, struck words and another struck space has just gone by.
type Stage = nothing | word | first_space | struck_words | last_space(at: Int)

spec fn only_restores_spaces(after: [Piece], before: [Piece]) -> Bool {
  after.size == before.size and every at, piece in before {
    identical(after[at], piece)
      or (piece.content == :struck_space
        and identical(after[at], Piece { ..piece, content: :spaces(1) }))
  }
}

pub fn part_words(take all: List<Piece>) -> List<Piece> {
  // Nothing changes, except that a struck space may be published.
  claim only_restores_spaces(result, old all)

  var stage = Stage.nothing
  for at in 0..all.size {
    invariant only_restores_spaces(all, old all)
    invariant if stage is :last_space(i) { 0 <= i < at and (old all)[i].content == :struck_space }

    if stage is :last_space(space)
        and all[at].content is :text(text, _)
        and text.chars.first() is some(first)
        and is_alphanumeric(first) {
      all[space].content = :spaces(1)
    }

    stage = stage.after(all[at], at)
  }

  all
}

fn Stage.after(self, piece: Piece, at: Int) -> Stage {
  match piece.content {
    :text(text, _) => {
      last = unicode.trim_where(text, is_accent).chars.last() else return self
      if is_alphanumeric(last) { :word } else { :nothing }
    }
    :struck_space => match self {
      :nothing => :nothing
      :word | :first_space => :first_space
      :struck_words | :last_space(_) => :last_space(at)
    }
    :loss(:struck_text) => if self is :nothing | :word { :nothing } else { :struck_words }
    :loss(_) | :rejoin => self
    :spaces(_) | :line_break | :paragraph_end(_) => :nothing
  }
}

fn is_accent(char: Char) -> Bool { unicode.category(char) is :nonspacing_mark | :spacing_mark }
