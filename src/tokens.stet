// Splits a description into phrases. It works on bytes, so that text which isn't UTF-8 is refused
// like any other unknown word.

import ./either
import ./unreadable { Reason, Unreadable }
import ./vocabulary { Filler, Meaning }

pub data Token {
  meaning: Meaning,
  start: Size,
  end: Size,
  sentence_start: Size = 0,
  // Its sentence begins with "I think".
  is_doubted: Bool = false,
  // The filler words just before it.
  skipped: List<Token> = [],
}

pub fn Token.refusal(self, reason: Reason) -> Unreadable {
  Unreadable { reason, start: @start, end: @end }
}

// Whether this filler word was skipped just before it.
pub fn Token.is_after(self, filler: Filler) -> Bool {
  @skipped.any(word => word.meaning == :filler(filler))
}

// What's been read of the current sentence.
data Sentence {
  start: Size = 0,
  has_begun: Bool = false,
  is_doubted: Bool = false,
  is_after_saw: Bool = false,
}

// Leaves out spaces and filler words.
pub fn split(text: [u8]) -> List<Token> fails Unreadable {
  // In a description that's all capitals, they don't set lettering apart from unknown words.
  is_all_capitals = not has_lower_case(text)

  var found = List<Token>(), at: Size = 0, sentence = Sentence {}, is_after_opener = false
  var skipped = List<Token>()
  while at < text.size {
    var token = if starts_word(text[at..]) {
      read_word(text, at, found, is_all_capitals)
    } else {
      read_sign(text, at)
    }

    at = token.end
    if token.meaning is :space { continue }

    is_opener = not sentence.has_begun and token.meaning is :i_think
    if is_opener { sentence.is_doubted = true }
    if token.meaning is not :stop(:pause) { sentence.has_begun = true }
    token.sentence_start = sentence.start
    token.is_doubted = sentence.is_doubted

    // "I saw red on the left, and nothing on the right" doesn't say that the right leg was in view.
    if speaks_of_seeing(token) { sentence.is_after_saw = true }
    if token.meaning is :stop(:full_stop) { sentence = Sentence { start: at } }

    // Inside a list, "either" shows that a choice is of one band's color. Any other is skipped,
    // unless it turns out to mean both legs.
    is_in_list = found.last()?.meaning is some(:over | :under | :relative(_))
    match token.meaning {
      :i_think => token.meaning = :hedge
      :only_saw => token.meaning = :partial_before
      :nothing => token.meaning = if sentence.is_after_saw { :unseen } else { :bare }
      :either | :mistyped_either if is_in_list => token.meaning = :either_color
      :either => token.meaning = :filler(:either)
      :mistyped_either => token.meaning = :filler(:other)
      else => {}
    }

    if token.meaning is :filler(_) {
      skipped.push(token)
      continue
    }

    token.skipped = replace(edit skipped, [])

    // An opening "I think" has passed its doubt on, so it makes way for a place. It stays before a
    // break, where it may be about the sentence before, and before a "?", which it makes a band.
    if is_after_opener and token.meaning is not :comma | :stop(_) | :question_mark {
      _ = found.pop()
    }

    is_after_opener = is_opener
    found.push(token)
  }

  resolve_by_context(edit found)
  either.with_sides(found, skipped)
}

// Lettering that spells the word counts too, as "Limits" in README.md says.
fn speaks_of_seeing(word: Token) -> Bool {
  word.meaning is :only_saw | :filler(:saw | :mistyped_saw)
    or (word.meaning is :reading(lettering) and lettering.contains("SAW"))
}

// Settles whether "R" is red or right, and whether "above" and "below" refer to the joint.
fn resolve_by_context(edit found: [Token]) {
  has_l_for_left = found.any(token => token.meaning is :side(:left) and token.is_one_byte())
  var has_named_height = false
  for at in 0..found.size {
    next = found.get(at + 1)?.meaning else :end
    match found[at].meaning {
      :height(_, _) => has_named_height = true
      :relative(height) => {
        is_height = next is :colon or (has_named_height and next.is_break())
        found[at].meaning = if is_height {
          :height(height, :aside)
        } else if height is :upper {
          :over
        } else {
          :under
        }
      }
      :colors([:red]) if found[at].is_one_byte() => {
        is_before_view = next is :shade(_) | :bare | :unseen
          or (next is :colors(_) and found.get(at + 1)?.is_one_byte() == false)
        may_start_clause = found.get(at - 1)?.meaning
          is some(:comma | :stop(_) | :colors(_) | :initials(_) | :shape(_))
        is_whole_band = next is :over | :under | :relative(_) | :comma | :stop(_) | :end
        if is_before_view and may_be_colored_lettering(found[at + 1..]) {
          fail found[at].refusal(:red_or_right)
        } else if next is :colon or is_before_view {
          found[at].meaning = :side(:right)
        } else if has_l_for_left and may_start_clause and not is_whole_band {
          // "L metal, R flag" has a flag on the right, or a red flag on the left.
          fail found[at].refusal(:ambiguous)
        }
      }
      else => {}
    }
  }
}

// Whether the color that comes first may be that of some lettering, as in "white letters" and "with
// white A12". In "white A12", "white with code A12" and "white with black letters", it's a band's.
fn may_be_colored_lettering(rest: [Token]) -> Bool {
  var has_color = false
  for token in rest {
    match token.meaning {
      :colors(_) if not has_color => has_color = true
      :alternative => has_color = false
      :shade(_) | :dash | :question_mark | :hedge => {}
      :lettering => return not token.is_after(:along_with)
      :reading(_) | :unread => return rest[0].is_after(:along_with)
      else => return false
    }
  }

  false
}

fn Token.is_one_byte(self) -> Bool { @end - @start == 1 }

const alphanumeric = ascii_set_where(c => c is 'a'..='z' | 'A'..='Z' | '0'..='9')
const wildcards = ascii_set("?*")
const word_bytes = ascii_set_where(c => c is 'a'..='z' | 'A'..='Z' | '0'..='9' | '?' | '*')

fn starts_word(text: [u8]) -> Bool {
  text.get(text.skip(0, wildcards)) is some(byte) and alphanumeric.has(byte)
}

// A word may have wildcards in it, as "A?3" does, but question marks at its end aren't part of it.
fn word_end(text: [u8], start: Size) -> Size {
  require start <= text.size
  claim start <= result <= text.size

  var end = text.skip(start, word_bytes)
  while end > start and text[end - 1] == '?' { end -= 1 }
  end
}

fn read_word(text: [u8], start: Size, earlier: [Token], is_all_capitals: Bool) -> Token {
  require start < text.size
  claim if succeeds { result.start == start and start < result.end <= text.size }

  previous = earlier.last()?.meaning else :end
  end = word_end(text, start)
  word = text[start..end]
  phrase = longest_phrase(text, start)

  // "RW" is two bands, except in "green flag RW".
  awaits_lettering = previous is :lettering | :shape(:flag)
  initials = if word.size > 1 { vocabulary.read_initials(word) } else { none }
  if initials is some(bands) and not awaits_lettering {
    as_initials = Token { meaning: :initials(bands), start, end }
    known = phrase else return as_initials

    // "BK" may be black, or a band over a black one. Only "OR" is settled by what's before it.
    if known.meaning is not :alternative { fail as_initials.refusal(:ambiguous) }
    follows_choice = previous is :colors(_) | :reading(_) | :question_mark
    return if follows_choice { known } else { as_initials }
  }

  if phrase is some(known) {
    // In "white IT" and "white code LR", the capitals may be lettering and not words.
    may_be_lettering =
      previous is :lettering or (known.meaning is :filler(_) and previous is :colors(_) | :shape(_))
    if may_be_lettering and not has_lower_case(word) and not is_all_capitals {
      fail known.refusal(:ambiguous)
    }

    if is_stray_code(text, known, earlier) { fail known.refusal(:ambiguous) }
    return known
  }

  reading_end = text.skip(start, word_bytes)
  is_lettering = not has_lower_case(word)
    and (awaits_lettering or not is_all_capitals or word.any(byte => byte.is_digit()))
  if is_lettering and as_reading(text[start..reading_end]) is some(reading) {
    return Token { meaning: :reading(reading), start, end: reading_end }
  }

  fail Unreadable { reason: :unknown_word, start, end }
}

// Whether a small word in capitals follows a band and leads nowhere, as in "Gf AN" or "FLAG IT ON
// THE LEFT". It may be the band's lettering, which skipping it would lose.
fn is_stray_code(text: [u8], token: Token, earlier: [Token]) -> Bool {
  require token.start <= token.end <= text.size

  word = text[token.start..token.end]
  if token.meaning is not :filler(_) | :stop(_) or word.size > 3 or has_lower_case(word) {
    return false
  }

  band = earlier.last_items(2).last_where(other => other.meaning is not :comma | :colon)
    else return false
  if band.meaning is not :colors(_) | :shape(_) | :initials(_) | :lettering | :question_mark {
    return false
  }

  is_next_to_band = text[..token.start].trim_end().size == band.end
  (is_next_to_band and word.utf8_lossy() is "A" | "AN" | "THE" | "I" | "IT" | "ITS")
    or ends_band(text[token.end..])
}

// Whether the text begins with something that comes after the whole of a band.
fn ends_band(text: [u8]) -> Bool {
  rest = text[text.skip(0, blanks)..]
  (sign, _) = rest.decode_char(0) else return true
  next = vocabulary.meaning_of_sign(sign) else longest_phrase(rest, 0)?.meaning
  next is some(:stop(_) | :comma | :question_mark | :over | :under | :relative(_))
}

const blanks = ascii_set(" \t\r")

fn longest_phrase(text: [u8], start: Size) -> Token? {
  require start <= text.size
  claim if result is some(token) { token.start == start and start < token.end <= text.size }

  var longest: Token? = none, phrase = "", at = start
  for _ in 0..vocabulary.max_phrase_words {
    var end = word_end(text, at)
    if end == at { break }
    phrase += text[at..end].utf8_lossy().lower_ascii()

    if text.decode_char(end) is some(('\'' | '’', size)) {
      at = end + size
      end = word_end(text, at)
      phrase += text[at..end].utf8_lossy().lower_ascii()
    }

    if vocabulary.meaning_of(phrase, typed: text[start..end]) is some(meaning) {
      longest = Token { meaning, start, end }
    }

    phrase += " "
    at = text.skip(end, " ")
  }

  longest
}

fn read_sign(text: [u8], start: Size) -> Token {
  require start < text.size
  claim if succeeds { result.start == start and start < result.end <= text.size }

  (sign, size) = text.decode_char(start)
    else fail Unreadable { reason: :unknown_word, start, end: start + 1 }
  end = if sign == '?' { text.skip(start + 1, "?") } else { start + size }
  if closer_of(sign) is some(closer) { return read_enclosed(text, start, end, closer) }

  // A sentence may be wrapped, so a line break only ends one before a line such as "right: none".
  if sign == '\n' and text[end..].cut('\n').0.has(':') {
    return Token { meaning: :stop(:full_stop), start, end }
  }

  meaning = vocabulary.meaning_of_sign(sign)
    else fail Unreadable { reason: :unknown_word, start, end }
  Token { meaning, start, end }
}

table closer_of(opener: Char) -> Str? {
  '"'  => "\""
  '\'' => "'"
  '“'  => "”"
  '‘'  => "’"
  '('  => ")"
  '['  => "]"
  else => none
}

fn read_enclosed(text: [u8], start: Size, inside_start: Size, closer: Str) -> Token {
  require inside_start <= text.size

  size = text[inside_start..].find_bytes(closer)
    else fail Unreadable { reason: :bad_lettering, start, end: text.size }
  inside = text[inside_start..inside_start + size]
  end = inside_start + size + closer.size

  // Brackets also hold remarks, such as "(?)", "(faded)" or "(upper)", which aren't lettering.
  if closer is ")" | "]" {
    remark = inside.utf8_lossy().lower_ascii()
    if remark is "?" | "unsure" { return Token { meaning: :question_mark, start, end } }

    if has_lower_case(inside) and vocabulary.place_in_brackets(remark) is some(meaning) {
      return Token { meaning, start, end }
    }

    if may_be_remark(inside) { fail Unreadable { reason: :ambiguous, start, end } }
  }

  reading = as_reading(inside) else fail Unreadable { reason: :bad_lettering, start, end }
  Token { meaning: :reading(reading), start, end }
}

// Whether what's in a pair of brackets could be a word or a place, and so not lettering.
pub fn may_be_remark(inside: [u8]) -> Bool {
  remark = inside.utf8_lossy().lower_ascii()
  has_lower_case(inside) or remark is "r" | "unsure" or vocabulary.place_phrase(remark) is not none
}

fn has_lower_case(text: [u8]) -> Bool { text.any(byte => byte is 'a'..='z') }

pub fn as_reading(word: [u8]) -> Text? {
  if word.is_empty() or not word.all(byte => word_bytes.has(byte)) { return none }
  if word.count(byte => byte == '*') > 1 { return none }
  word.utf8_lossy().upper_ascii()
}
