// The words that have been given a place on the plain.
import shading { Vec2 }

// The room that some words take, in miles.
pub data Label { middle: Vec2, size: Vec2 }

pub fn Label.overlaps(self, other: Label) -> Bool {
  (apart, reach) = (@middle - other.middle, (@size + other.size) / 2)
  apart.x.abs() < reach.x and apart.y.abs() < reach.y
}

pub fn Label.holds(self, other: Label) -> Bool {
  (apart, slack) = (@middle - other.middle, (@size - other.size) / 2)
  apart.x.abs() <= slack.x and apart.y.abs() <= slack.y
}

// A stage goes by the post where it ends.
pub type Subject = name(light: Size) | sign(stage: Size) | letter(post: Size)

// A light's name must show, and so must an impossible stage's sign.
pub data Word { subject: Subject, label: Label, must_show: Bool, has_small_print: Bool }

pub type Lettering { pub readonly words: List<Word> }
  // No word is printed over another, unless both must show.
  claim every later in 0..@words.size {
    every earlier in 0..later {
      (@words[later].must_show and @words[earlier].must_show)
        or not @words[later].label.overlaps(@words[earlier].label)
    }
  }

pub fn Lettering.new() -> Lettering { Lettering { words: [] } }

pub fn Lettering.find(self, subject: Subject) -> Word? {
  @words.first_where(word => word.subject == subject)
}

pub fn Lettering.words_under(self, label: Label) -> Int {
  @words.count(word => label.overlaps(word.label))
}

// Prints a word, unless it would break the rule. So those that must show have to come first.
pub fn Lettering.print(edit self, word: Word) {
  claim identical(@words, old @words + [word]) or identical(self, old self)
  claim if old @words_under(word.label) == 0 { @words.size == old @words.size + 1 }

  is_blocked = @words.any(
    other => word.label.overlaps(other.label) and not (word.must_show and other.must_show)
  )

  if not is_blocked { @words.push(word) }
}
