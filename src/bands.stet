// Reads what a member saw in one place, such as "blue or green over white A12", or "not seen".

import ./dashes
import ./reader { Reader }
import ./sighting { Band, Bands, Color, Readings, Stack, View }
import ./unreadable { Unreadable }
import ./vocabulary

// With `commas_join`, "red, blue" is red over blue.
pub fn read_view(edit input: Reader, commas_join: Bool) -> View {
  claim if succeeds { input.rest.size < old input.rest.size }

  is_doubted = input.rest.first()?.is_doubted == true
  if read_bandless(edit input) is some(view) {
    return if is_doubted and view is :bare { :possibly_bare } else { view }
  }

  is_partial = input.accept(:partial_before)
  var bands = read_bands(edit input, commas_join)
  if is_doubted { bands = as_guesses(bands) }
  :banded(Stack { bands, may_have_more: accept_partial_after(edit input) or is_partial })
}

pub fn accept_partial_after(edit input: Reader) -> Bool {
  is_set_off = input.is_break() and input.peek(1) is :partial_after(_)
  if is_set_off { input.skip() }
  ambiguous = input.refusal(:ambiguous)
  if input.peek() is not :partial_after(_) { return false }
  input.skip()

  // In "red, maybe more above the knee", the height may not be the red band's.
  if ends_with_height(input) { fail ambiguous }

  // **One band, once.** In "red, rest hidden on both legs", only one leg may have a red band.
  if is_set_off and input.peek() is :side(:both) and input.is_break(1) {
    fail input.refusal(:one_or_both)
  }

  true
}

// Whether all that's left of the clause is a place that has a height.
fn ends_with_height(input: Reader) -> Bool {
  size = input.rest.find_where(token => not token.meaning.is_place()) else input.rest.size
  input.is_break(size) and input.rest[..size].any(token => not token.meaning.is_leg())
}

fn read_bandless(edit input: Reader) -> View? {
  if input.accept(:unseen) { return :unseen }
  if input.is_last_of_view() and input.accept(:question_mark) { return :unseen }
  if dashes.accept_bare(edit input) { return :bare }

  is_hedged = input.peek() is :hedge and input.peek(1) is :bare
  if is_hedged { input.skip() }
  if not input.accept(:bare) { return none }

  is_doubted = input.accept(:question_mark) or accept_final_hedge(edit input) or is_hedged
  if is_doubted { :possibly_bare } else { :bare }
}

fn accept_final_hedge(edit input: Reader) -> Bool {
  if input.peek() is :comma and input.peek(1) is :hedge and input.is_break(2) { input.skip() }
  input.is_break(1) and input.accept(:hedge)
}

// Returns them from top to bottom. It's unclear how far a word such as "maybe" reaches, so it's
// taken to cover every band after it, or at the end, every band before it.
fn read_bands(edit input: Reader, commas_join: Bool) -> Bands {
  claim never fails Unreadable { reason: :too_long, .. }
  claim if succeeds { input.rest.size < old input.rest.size }

  var bands = List<Band>(), is_hedged = false, goes_down = false, goes_up = false
  var choices = List<Choice>()
  loop {
    decreases input.rest.size

    has_either = input.accept(:either_color)
    if input.accept(:hedge) { is_hedged = true }
    if not has_either and peek_choice(input, bands.size) is some(choice) { choices.push(choice) }

    unclear_order = input.refusal(:unclear_order)
    lacks_color = starts_with_shape(input)
    group = read_group(edit input)
    lacks_shape = group.last()?.shape == :unstated
    if goes_up and (goes_down or group.size > 1) { fail unclear_order }
    if group.size > 1 { goes_down = true }
    bands += if is_hedged { as_guesses(group) } else { group }

    match input.peek() {
      :over => goes_down = true
      :comma if commas_join and continues_list(input) => {
        if may_add_to_band(input, lacks_color, lacks_shape) { fail input.refusal(:ambiguous) }
        goes_down = true
      }
      :under => goes_up = true
      else => break
    }

    input.skip()
  }

  for choice in choices {
    if choice.may_join_lists(bands.size) { fail choice.refusal }
  }

  if bands.size > 1 { _ = input.accept(:plural_noun) }
  if accept_final_hedge(edit input) { bands = as_guesses(bands) }
  if goes_up { bands.reverse() }
  Bands.of(bands) else fail input.refusal(:expected_bands)
}

// A band's "or", and the band's place in its list.
data Choice { repeats_color: Bool, at: Size, refusal: Unreadable }

fn peek_choice(input: Reader, at: Size) -> Choice? {
  var ahead = copy input
  _ = ahead.accept(:plain)
  if ahead.peek() is not :shade(_) | :colors(_) { return none }

  first = read_color(edit ahead)
  if not ahead.accept(:alternative) { return none }
  repeats_color = read_colors(edit ahead) == first
  Choice { repeats_color, at, refusal: input.refusal(:unclear_choice) }
}

// Whether the "or" may end one try at the list and begin another, as in "red/blue or green/yellow"
// and "red or red/blue".
fn Choice.may_join_lists(self, band_count: Size) -> Bool {
  0 < @at < band_count - 1 or (band_count > 1 and @repeats_color)
}

fn as_guesses(bands: [Band]) -> List<Band> { bands.map(band => Band { ..band, is_guess: true }) }

// Whether the comma that's next is followed by more bands, with no place of their own.
fn continues_list(input: Reader) -> Bool {
  for ahead in 1..input.rest.size {
    if input.is_break(ahead) { break }
    if input.peek(ahead).is_place() { return false }
  }

  var after = copy input
  after.skip()
  _ = after.accept(:hedge)
  not after.is_break() and after.peek() is not :partial_after(_)
}

// Whether what follows the comma that's next could be more about the band before it. Each of
// "blue, maybe green", "red, orange or pink", "white, black letters A1", "a flag, green" and
// "green, flag" could be one band or two.
fn may_add_to_band(input: Reader, lacks_color: Bool, lacks_shape: Bool) -> Bool {
  var after = copy input
  after.skip()
  after_color =
    after.rest.first_where(token => token.meaning is not :shade(_) | :colors(_))?.meaning else :end
  is_just_color = after.peek() is :shade(_) | :colors(_) and after_color is not :shape(_)

  after.peek() is :hedge
    or after_color is :lettering | :alternative
    or (lacks_color and is_just_color)
    or (lacks_shape and starts_with_shape(after))
}

fn starts_with_shape(input: Reader) -> Bool {
  input.peek(if input.peek() is :plain { 1 } else { 0 }) is :shape(_)
}

// Reads one band, or a run of initials.
fn read_group(edit input: Reader) -> List<Band> {
  claim if succeeds { input.rest.size < old input.rest.size and result.size > 0 }

  if input.accept(:question_mark) { return [Band {}] }

  var group = List<Band>()
  if input.peek() is :initials(bands) {
    input.skip()
    group = bands
  } else {
    group.push(read_appearance(edit input))
  }

  if edit group.last() is some(band) { read_lettering(edit input, edit band) }
  if input.accept(:question_mark) { as_guesses(group) } else { group }
}

fn read_appearance(edit input: Reader) -> Band {
  claim if succeeds { input.rest.size < old input.rest.size }

  var band = Band {}
  if input.accept(:plain) { band.lettering = :plain }

  if input.peek() is not :shape(_) { band.colors = read_colors(edit input) }
  band.is_guess = input.accept(:question_mark)

  if input.peek() is :shape(shape) {
    input.skip()
    is_either = input.peek() is :alternative and input.peek(1) is :shape(_)
    if is_either { input.skip(2) } else { band.shape = shape }
  }

  band
}

fn read_colors(edit input: Reader) -> List<Color> {
  claim if succeeds { input.rest.size < old input.rest.size }

  var colors = List<Color>(), could_be_any = false
  loop {
    choice = read_color(edit input)
    if choice.is_empty() { could_be_any = true }
    for color in choice { colors.push_unique(color) }
    if not input.accept(:alternative) { break }
  }

  if could_be_any { [] } else { colors }
}

fn read_color(edit input: Reader) -> List<Color> {
  var shades = List<vocabulary.Shade>()
  while input.peek() is :shade(shade) {
    shades.push(shade)
    input.skip()
    if input.peek(1) is :shade(_) { _ = input.accept(:alternative) }  // "light or dark blue"
    _ = input.accept(:dash)
  }

  :colors(colors) = input.peek() else fail input.refusal(:expected_bands)
  input.skip()
  if shades.is_empty() { return colors }
  colors.flat_map(color => shades.map(shade => vocabulary.with_shade(color, shade)))
}

fn read_lettering(edit input: Reader, edit band: Band) {
  claim input.rest.size <= old input.rest.size

  if input.accept(:plain) { band.lettering = :plain }
  if band.lettering is :plain { return }

  if input.peek() is :comma and input.peek(1) is :lettering | :unread { input.skip() }
  if starts_lettering(input) {
    if input.peek() is :shade(_) | :colors(_) { band.inks = read_colors(edit input) }
    while input.peek() is :lettering | :unread | :colon { input.skip() }
    band.lettering = :unread
  }

  if input.peek(1) is :reading(_) and input.accept(:hedge) { band.is_guess = true }

  var readings = List<Text>()
  while input.peek() is :reading(reading) {
    readings.push(reading)
    input.skip()
    if input.peek(1) is not :reading(_) or not input.accept(:alternative) { break }
  }

  if Readings.of(readings) is some(found) { band.lettering = :reads(found) }
}

// Whether something like "code", "unreadable" or "black or blue letters" is next.
fn starts_lettering(input: Reader) -> Bool {
  after_colors =
    input.rest.first_where(token => token.meaning is not :shade(_) | :colors(_) | :alternative)
  input.peek() is :unread or after_colors?.meaning is some(:lettering)
}
