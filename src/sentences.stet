// "I think" and "saw", which each reach to the end of their sentence.

import ./tokens { Token }

// Gives each word its sentence, and settles those whose meaning depends on the rest of it.
pub fn settle(edit words: [Token]) {
  var start: Size = 0
  for at in 0..words.size {
    if words[at].meaning is not :stop(:full_stop) and at + 1 < words.size { continue }

    edit sentence = words[start..at + 1]
    for edit word in sentence { word.sentence = start }
    settle_i_think(edit sentence)
    settle_saw(edit sentence)
    start = at + 1
  }
}

// **Doubt survives.** An "I think" that opens a sentence doubts all of it. Any other is a hedge.
fn settle_i_think(edit sentence: [Token]) {
  first = sentence.find_where(word => word.meaning is not :stop(:pause)) else return
  if sentence[first].meaning is :i_think {
    for edit word in sentence[first..] { word.is_doubted = true }

    // It has passed its doubt on, so it makes way for a place. It stays before a break, where it
    // may be about the sentence before, and before a "?", which it makes a band.
    next = tokens.first_meaning(sentence[first + 1..])
    if not next.is_break() and next is not :question_mark {
      sentence[first].meaning = :filler(:other)
    }
  }

  for edit word in sentence {
    if word.meaning is :i_think { word.meaning = :hedge }
  }
}

// **Unseen isn't bare.** "I saw red on the left, and nothing on the right" doesn't say that the
// right leg was in view.
fn settle_saw(edit sentence: [Token]) {
  var is_after_saw = false
  for edit word in sentence {
    if counts_as_saw(word) { is_after_saw = true }
    if word.meaning is :only_saw { word.meaning = :partial_before }
    if word.meaning is :nothing {
      word.meaning = if is_after_saw { :unseen } else { :bare }
    }
  }
}

// So does lettering that spells the word, which is one of README.md's "Limits".
fn counts_as_saw(word: Token) -> Bool {
  word.meaning is :only_saw | :filler(:saw | :mistyped_saw)
    or (word.meaning is :reading(lettering) and lettering.contains("SAW"))
}
