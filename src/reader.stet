// Steps through a description's tokens.

import ./tokens { Token }
import ./unreadable { Reason, Unreadable }
import ./vocabulary { Filler, Meaning }

pub data Reader { rest: [Token], text_size: Size }

pub fn Reader.peek(self, ahead: Int = 0) -> Meaning { @rest.get(ahead)?.meaning else :end }

pub fn Reader.is_break(self, ahead: Int = 0) -> Bool { @peek(ahead).is_break() }

// Whether this filler word was skipped just before the next token.
pub fn Reader.is_after(self, filler: Filler) -> Bool { @rest.first()?.skipped.has(filler) == true }

// Whether the view ends after the next token.
pub fn Reader.is_last_of_view(self) -> Bool {
  @is_break(1) or @peek(1).is_leg() or @peek(1) is :position(_, _)
}

// The tokens that were read between here and `later`.
pub fn Reader.up_to(self, later: Reader) -> [Token] {
  from self

  require later.rest.size <= @rest.size

  @rest[..@rest.size - later.rest.size]
}

pub fn Reader.skip(edit self, count: Size = 1) { @rest = @rest[min(count, @rest.size)..] }

// Skips the next token if it has this meaning, and says whether it did.
pub fn Reader.accept(edit self, meaning: Meaning) -> Bool {
  if @peek() != meaning { return false }
  @skip()
  true
}

// Blames the next token, or else the end of the text.
pub fn Reader.refusal(self, reason: Reason) -> Unreadable {
  next = @rest.first() else return Unreadable { reason, start: @text_size, end: @text_size }
  next.refusal(reason)
}
