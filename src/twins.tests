// **One text, one bird.** Writes out every bird of a study, and compares their texts.

import random
import ./helpers { pick, sample_tables, table_of }
import ./marks { Mark }
import ./rewriting { Rewriting }
import ./samples { Sample }
import ./scheme { Layout, LegLayout, Slot }
import ./sighting { Band, Bands, Halves, Legs, Stack, View }
import ./splitting
import ./study { Study }
import ./tables

// The bands of UL, LL, UR and LR, each described in full.
type Bird = List<List<Band>>

// Lettering is made of the letters that codes are, so that it can be mistaken for them.
fn bands_made_as(mark: Mark) -> List<Band> {
  band = Band { colors: [mark.color], shape: if mark.is_flag { :flag } else { :ring } }
  :lettered(patterns) = mark.engraving else return [Band { ..band, lettering: :plain }]
  patterns.map(pattern => Band {
    ..band,
    lettering: :reads([pattern.replace("@", "G").replace("#", "1")]),
    inks: if mark.ink is some(ink) { [ink] } else { [] },
  })
}

fn fillings(slots: [Slot]) -> List<List<Band>> {
  var lists: List<List<Band>> = [[]]
  for slot in slots {
    bands = slot.marks.flat_map(bands_made_as)
    longer = lists.flat_map(list => bands.map(band => list + [band]))
    lists = if slot.is_optional { lists + longer } else { longer }
  }

  lists
}

fn birds_of(target: Study) -> List<Bird> {
  target.layouts.flat_map(layout => {
    var birds: List<Bird> = [[]]
    for slots in [layout.left.upper, layout.left.lower, layout.right.upper, layout.right.lower] {
      lists = fillings(slots)
      birds = birds.flat_map(bird => lists.map(list => bird + [list]))
    }

    birds
  })
}

fn view_of(bands: [Band]) -> View { :banded(Stack { bands: Bands.of(bands) else return :bare }) }

fn written(bird: Bird, target: Study) -> Rewriting {
  legs = Legs {
    left: :halves(Halves { upper: view_of(bird[0]), lower: view_of(bird[1]) }),
    right: :halves(Halves { upper: view_of(bird[2]), lower: view_of(bird[3]) }),
  }

  rewriting.rewrite(:sided(legs), target) else panic("a study's own bird fits it")
}

// Each has the codes for a group, and their rows.
const kits: List<(Text, Text)> = [
  ("G Y GY", "band G green; band Y yellow; band GY gray"),
  ("G Y G/Y", "band G green; band Y yellow; band G/Y gray"),
  ("G GY YG", "band G green; band GY gray; band YG pink"),
  ("G G- -G", "band G green; band G- pink; band -G brown"),
  ("G Gf", "band G green; band Gf green flag"),
  ("G R", "band G green; band R red; band R red lettered @ @@"),
  ("G R", "band G green; band R red lettered @ in white; band R red lettered @ in black"),
  ("R R(G)", "band R red lettered @; band R(G) pink"),
  ("G g Y", "band G green; band g green; band Y yellow"),
]

const templates: List<Text> = [
  `{UL},{LL}:{UR},{LR}`,
  `{UL}{LL}{UR}{LR}`,
  `{LL}/{UL}/{LR}/{UR}`,
  `{UL}G{LL}:{R}`,
  `{L}:{R}`,
  `{R}{L}`,
  `{LL}-{LR}`,
  `{UL} {LL} {UR} {LR}`,
  `{LL} - {UR} {LR}`,
]

fn draw_table(edit rng: random.Rng) -> Text {
  (codes, band_rows) = pick(edit rng, kits)
  var rows: List<Text> = [band_rows, "group c {codes}"]
  rows.push("write " + pick(edit rng, templates))
  rows.push(pick(edit rng, ["bare 0", "bare -", `bare ""`]))
  rows.push(pick(edit rng, ["", "between /", "between -"]))
  rows.push(pick(edit rng, ["", "lettering (*)", "lettering *", "lettering /*"]))

  for _ in 0..1 + rng.below(2) {
    var places: List<Text> = ["UL:", "LL:", "UR:", "LR:"]
    for _ in 0..3 {
      places[rng.below(4)] += pick(edit rng, [" c", " [c]", " [c]"])
    }

    rows.push("layout " + places.join(" "))
  }

  table_of(rows.join("; "))
}

fn has_words_for(found: Rewriting, position: Size) -> Bool {
  half = ["upper left: ", "lower left: ", "upper right: ", "lower right: "][position]
  leg = if position < 2 { "left leg: " } else { "right leg: " }
  found.notes.any(note => note.starts_with(half) or note.starts_with(leg))
}

// Returns how many pairs of the study's birds have the same notation.
fn check_twins(target: Study, hides_spaces: Bool = false) -> Int {
  var by_notation = Map<Text, List<(Bird, Rewriting)>>(), count = 0
  for bird in birds_of(target) {
    found = written(bird, target)
    shown = if hides_spaces { found.notation.words().list().join(" ") } else { found.notation }
    edit twins = by_notation.get_or_insert(shown, [])
    for (twin, other) in twins {
      if twin == bird { continue }
      count += 1
      expect found.text != other.text
      for at in 0..4 {
        expect twin[at] == bird[at] or (has_words_for(found, at) and has_words_for(other, at))
      }
    }

    twins.push((bird, found))
  }

  count
}

test "birds with one notation have words wherever they differ" (seed: Int) {
  var rng = random.new(seed)
  for _ in 0..5 {
    studies = tables.read(draw_table(edit rng)) catch _ { continue }
    _ = check_twins(studies[0])
  }
}

test "most drawn tables are accepted, and many have birds with one notation" {
  var rng = random.new(1)
  studies = List
    .filled_by(100, _ => draw_table(edit rng))
    .flat_map(text => tables.read(text) catch _ { [] })
  expect studies.size >= 70
  expect studies.count(target => check_twins(target) > 0) >= 40
}

// Names most of the fields, each perhaps with the text on either side of it.
fn draw_omit_rows(edit rng: random.Rng, template: Str) -> Text {
  var rows = "", free_from = 0
  for open, byte in template.bytes {
    if byte != '{' or rng.below(3) == 0 { continue }
    close = open + template[open..].find_or_end('}') + 1
    start = max(free_from, pick(edit rng, [open, (template[..open].find_last('}') else -1) + 1]))
    free_from = pick(edit rng, [close, close + template[close..].find_or_end('{')])
    rows += "\nomit \"{template[start..free_from]}\""
  }

  rows
}

test "birds that get one notation when parts are left out have words wherever they differ" (
  seed: Int,
) {
  var rng = random.new(seed)
  for _ in 0..5 {
    text = draw_table(edit rng)
    _ = tables.read(text) catch _ { continue }
    template = text.lines().filter_map(line => line.strip_prefix("write "))[0]
    rows = draw_omit_rows(edit rng, template)
    _ = check_twins(tables.read(text + rows)[0], hides_spaces: not rows.is_empty())
  }
}

test "no bird of a sample study needs words" {
  for target in tables.read(sample_tables) {
    expect birds_of(target).all(bird => written(bird, target).notes.is_empty())
    expect check_twins(target) == 0
  }
}

test "no sighting has a sample study's notation split in two ways" (sample: Sample) {
  for target in tables.read(sample_tables) {
    // With room for any bands, each of the study's signs gets used.
    slots = List.filled(6, Slot { marks: target.marks, is_optional: true })
    leg = LegLayout { upper: slots, lower: slots }
    roomy = Study { ..target, layouts: [Layout { left: leg, right: leg }] }
    found = rewriting.rewrite(sample.sighting(), roomy) else continue
    expect not splitting.is_ambiguous(found.notation, roomy)
  }
}
