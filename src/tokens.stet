// Splits a description into phrases. It works on bytes, so that text which isn't UTF-8 is refused
// like any other unknown word.

import ./unreadable { Reason, Unreadable }
import ./vocabulary { Filler, Meaning }

pub data Token {
  meaning: Meaning,
  start: Size,
  end: Size,
  // The rest are filled in by `context.settle`. Tokens of one sentence have the same number here.
  sentence: Size = 0,
  // Its sentence begins with "I think".
  is_doubted: Bool = false,
  // The filler words just before it.
  skipped: List<Filler> = [],
}

pub fn Token.refusal(self, reason: Reason) -> Unreadable {
  Unreadable { reason, start: @start, end: @end }
}

pub fn Token.is_initial(self) -> Bool { @end - @start == 1 }

// Whether a rule that asks for the next word, or the last, looks past this one. An "either" is
// skipped until it's been settled.
pub fn Token.is_skipped(self) -> Bool { @meaning is :filler(_) | :either | :mistyped_either }

pub fn first_meaning(words: [Token]) -> Meaning {
  words.first_where(word => not word.is_skipped())?.meaning else :end
}

pub fn last_meaning(words: [Token]) -> Meaning {
  words.last_where(word => not word.is_skipped())?.meaning else :end
}

// The skipped words that these begin with.
pub fn first_skipped(words: [Token]) -> [Token] {
  words[..(words.find_where(word => not word.is_skipped()) else words.size)]
}

// The skipped words that these end with.
pub fn last_skipped(words: [Token]) -> [Token] {
  words[(words.find_last_where(word => not word.is_skipped()) else -1) + 1..]
}

// Returns each phrase and sign, and leaves out only the spaces.
pub fn split(text: [u8]) -> List<Token> fails Unreadable {
  // In a description that's all capitals, they don't set lettering apart from unknown words.
  is_all_capitals = not has_lower_case(text)

  // Without `skipped_from`, each word in a long run of filler would look back over all of it.
  var found = List<Token>(), at: Size = 0, skipped_from: Size = 0
  while at < text.size {
    token = if starts_word(text[at..]) {
      read_word(text, at, found[..skipped_from], is_all_capitals)
    } else {
      read_sign(text, at)
    }

    at = token.end
    if token.meaning is :space { continue }
    if not token.is_skipped() { skipped_from = found.size + 1 }
    found.push(token)
  }

  found
}

const alphanumeric = ascii_set_where(c => c is 'a'..='z' | 'A'..='Z' | '0'..='9')
const wildcards = ascii_set("?*")
const word_bytes = ascii_set_where(c => c is 'a'..='z' | 'A'..='Z' | '0'..='9' | '?' | '*')

fn starts_word(text: [u8]) -> Bool {
  text.get(text.skip(0, wildcards)) is some(byte) and alphanumeric.has(byte)
}

// A word may have wildcards in it, as "A?3" does, but question marks at its end aren't part of it.
fn word_end(text: [u8], start: Size) -> Size {
  require start <= text.size
  claim start <= result <= text.size

  var end = text.skip(start, word_bytes)
  while end > start and text[end - 1] == '?' { end -= 1 }
  end
}

fn read_word(text: [u8], start: Size, earlier: [Token], is_all_capitals: Bool) -> Token {
  require start < text.size
  claim if succeeds { result.start == start and start < result.end <= text.size }

  previous = last_meaning(earlier)
  end = word_end(text, start)
  word = text[start..end]
  phrase = longest_phrase(text, start)

  // "RW" is two bands, except in "green flag RW".
  awaits_lettering = previous is :lettering | :shape(:flag)
  initials = if word.size > 1 { vocabulary.read_initials(word) } else { none }
  if initials is some(bands) and not awaits_lettering {
    as_initials = Token { meaning: :initials(bands), start, end }
    known = phrase else return as_initials

    // "BK" may be black, or a band over a black one. Only "OR" is settled by what's before it.
    if known.meaning is not :alternative { fail as_initials.refusal(:ambiguous) }
    follows_choice = previous is :colors(_) | :reading(_) | :question_mark
    return if follows_choice { known } else { as_initials }
  }

  if phrase is some(known) {
    // In "white IT" and "white code LR", the capitals may be lettering and not words.
    may_be_lettering =
      previous is :lettering or (known.meaning is :filler(_) and previous is :colors(_) | :shape(_))
    if may_be_lettering and not has_lower_case(word) and not is_all_capitals {
      fail known.refusal(:ambiguous)
    }

    if is_stray_code(text, known, earlier) { fail known.refusal(:ambiguous) }
    return known
  }

  reading_end = text.skip(start, word_bytes)
  is_lettering = not has_lower_case(word)
    and (awaits_lettering or not is_all_capitals or word.any(byte => byte.is_digit()))
  if is_lettering and as_reading(text[start..reading_end]) is some(reading) {
    return Token { meaning: :reading(reading), start, end: reading_end }
  }

  fail Unreadable { reason: :unknown_word, start, end }
}

// Whether a small word in capitals follows a band and leads nowhere, as in "Gf AN" or "FLAG IT ON
// THE LEFT". It may be the band's lettering, which skipping it would lose.
fn is_stray_code(text: [u8], token: Token, earlier: [Token]) -> Bool {
  require token.start <= token.end <= text.size

  word = text[token.start..token.end]
  if token.meaning is not :filler(_) | :stop(_) or word.size > 3 or has_lower_case(word) {
    return false
  }

  band = last_before_sign(earlier) else return false
  if band.meaning is not :colors(_) | :shape(_) | :initials(_) | :lettering | :question_mark {
    return false
  }

  is_next_to_band = text[..token.start].trim_end().size == band.end
  (is_next_to_band and vocabulary.is_article_or_pronoun(word.utf8_lossy()))
    or ends_band(text[token.end..])
}

// The last word that isn't skipped, or the one before it if that's a comma or a colon.
fn last_before_sign(words: [Token]) -> read Token? {
  at = try words.find_last_where(word => not word.is_skipped())
  if words[at].meaning is not :comma | :colon { return words[at] }
  words[..at].last_where(word => not word.is_skipped())
}

// Whether the text begins with something that comes after the whole of a band.
fn ends_band(text: [u8]) -> Bool {
  rest = text[text.skip(0, blanks)..]
  (sign, _) = rest.decode_char(0) else return true
  next = vocabulary.meaning_of_sign(sign) else longest_phrase(rest, 0)?.meaning
  next is some(:stop(_) | :comma | :question_mark | :over | :under | :relative(_))
}

const blanks = ascii_set(" \t\r")

fn longest_phrase(text: [u8], start: Size) -> Token? {
  require start <= text.size
  claim if result is some(token) { token.start == start and start < token.end <= text.size }

  var longest: Token? = none, phrase = "", at = start
  for _ in 0..vocabulary.max_phrase_words {
    var end = word_end(text, at)
    if end == at { break }
    phrase += text[at..end].utf8_lossy().lower_ascii()

    if text.decode_char(end) is some(('\'' | '’', size)) {
      at = end + size
      end = word_end(text, at)
      phrase += text[at..end].utf8_lossy().lower_ascii()
    }

    if vocabulary.meaning_of(phrase, typed: text[start..end]) is some(meaning) {
      longest = Token { meaning, start, end }
    }

    phrase += " "
    at = text.skip(end, " ")
  }

  longest
}

fn read_sign(text: [u8], start: Size) -> Token {
  require start < text.size
  claim if succeeds { result.start == start and start < result.end <= text.size }

  (sign, size) = text.decode_char(start)
    else fail Unreadable { reason: :unknown_word, start, end: start + 1 }
  end = if sign == '?' { text.skip(start + 1, "?") } else { start + size }
  if closer_of(sign) is some(closer) { return read_enclosed(text, start, end, closer) }

  // A sentence may be wrapped, so a line break only ends one before a line such as "right: none".
  if sign == '\n' and text[end..].cut('\n').0.has(':') {
    return Token { meaning: :stop(:full_stop), start, end }
  }

  meaning = vocabulary.meaning_of_sign(sign)
    else fail Unreadable { reason: :unknown_word, start, end }
  Token { meaning, start, end }
}

table closer_of(opener: Char) -> Str? {
  '"'  => "\""
  '\'' => "'"
  '“'  => "”"
  '‘'  => "’"
  '('  => ")"
  '['  => "]"
  else => none
}

fn read_enclosed(text: [u8], start: Size, inside_start: Size, closer: Str) -> Token {
  require inside_start <= text.size

  size = text[inside_start..].find_bytes(closer)
    else fail Unreadable { reason: :bad_lettering, start, end: text.size }
  inside = text[inside_start..inside_start + size]
  end = inside_start + size + closer.size

  // Brackets also hold remarks, such as "(?)", "(faded)" or "(upper)", which aren't lettering.
  if closer is ")" | "]" {
    remark = inside.utf8_lossy().lower_ascii()
    if vocabulary.is_doubt_in_brackets(remark) {
      return Token { meaning: :question_mark, start, end }
    }

    if has_lower_case(inside) and vocabulary.place_in_brackets(remark) is some(meaning) {
      return Token { meaning, start, end }
    }

    if may_be_remark(inside) { fail Unreadable { reason: :ambiguous, start, end } }
  }

  reading = as_reading(inside) else fail Unreadable { reason: :bad_lettering, start, end }
  Token { meaning: :reading(reading), start, end }
}

// Whether what's in a pair of brackets could be a word or a place, and so not lettering.
pub fn may_be_remark(inside: [u8]) -> Bool {
  has_lower_case(inside) or vocabulary.is_word_in_brackets(inside.utf8_lossy().lower_ascii())
}

fn has_lower_case(text: [u8]) -> Bool { text.any(byte => byte is 'a'..='z') }

pub fn as_reading(word: [u8]) -> Text? {
  if word.is_empty() or not word.all(byte => word_bytes.has(byte)) { return none }
  if word.count(byte => byte == '*') > 1 { return none }
  word.utf8_lossy().upper_ascii()
}
