// The words that have been given a place on the plain.
import shading { Vec2 }

// A part of the plain, in miles.
pub data Rectangle { middle: Vec2, size: Vec2 }

pub fn Rectangle.overlaps(self, other: Rectangle) -> Bool {
  (apart, reach) = (@middle - other.middle, (@size + other.size) / 2)
  apart.x.abs() < reach.x and apart.y.abs() < reach.y
}

pub fn Rectangle.holds(self, other: Rectangle) -> Bool {
  (apart, slack) = (@middle - other.middle, (@size - other.size) / 2)
  apart.x.abs() <= slack.x and apart.y.abs() <= slack.y
}

// A stage goes by the post where it ends.
pub type Subject = name(light: Size) | sign(stage: Size) | letter(post: Size)

// A light's name must show, and so must an impossible stage's sign.
pub data Word { subject: Subject, room: Rectangle, must_show: Bool, has_small_print: Bool }

pub type Lettering { pub readonly words: List<Word> }
  // No word is printed over another, unless both must show.
  claim every later in 0..@words.size {
    every earlier in 0..later {
      (@words[later].must_show and @words[earlier].must_show)
        or not @words[later].room.overlaps(@words[earlier].room)
    }
  }

pub fn Lettering.new() -> Lettering { Lettering { words: [] } }

pub fn Lettering.find(self, subject: Subject) -> Word? {
  @words.first_where(word => word.subject == subject)
}

pub fn Lettering.words_under(self, room: Rectangle) -> Int {
  @words.count(word => room.overlaps(word.room))
}

// Prints a word, unless it would break the rule. So those that must show have to come first.
pub fn Lettering.print(edit self, word: Word) {
  claim identical(@words, old @words + [word]) or identical(self, old self)
  claim if old @words_under(word.room) == 0 { @words.size == old @words.size + 1 }

  is_blocked =
    @words.any(other => word.room.overlaps(other.room) and not (word.must_show and other.must_show))

  if not is_blocked { @words.push(word) }
}
