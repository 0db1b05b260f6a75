// Generated studies, each with a sighting of one of its birds. The sighting is made from a layout,
// so it usually fits even when the slots are required.

import random
import ./helpers { pick }
import ./sighting { Band, Bands, Halves, Leg, Legs, Sighting, Stack, UnsidedLegs, View }

// One way that a member might describe a band, and what the study below should make of it.
pub data Look {
  band: Band,
  // The codes that it could be, in the order that their colors were named.
  fits: List<Text>,
  // What goes in the notation's lettering sign.
  lettering: Text? = none,
  // It has a doubt or a detail that no notation has a sign for.
  needs_words: Bool = false,
  // What the study would like to know, and the member didn't say.
  unstated: List<Text> = [],
}

const band_rows = """
  band R red
  band W white
  band M metal
  band b light-blue
  band Gf green flag lettered @# in white
  group any R W M b Gf
  """

pub const codes: List<Text> = ["R", "W", "M", "b", "Gf"]

const flag = Band { colors: [:green], shape: :flag }
const flag_a1 = Band { ..flag, lettering: :reads(["A1"]) }
const metal_12 = Band { colors: [:metal], lettering: :reads(["12"]) }

fn half_read(reading: Str) -> Look {
  band = Band { ..flag, lettering: :reads([reading]) }
  Look { band, fits: ["Gf"], lettering: reading, needs_words: true }
}

pub const looks: List<Look> = [
  Look { band: Band { colors: [:red] }, fits: ["R"] },
  Look { band: Band { colors: [:white], shape: :ring }, fits: ["W"] },
  Look { band: Band { colors: [:red, :white] }, fits: ["R", "W"] },
  Look { band: Band { colors: [:metal, :white, :red] }, fits: ["M", "W", "R"] },
  Look { band: Band { colors: [:pink, :red] }, fits: ["R"] },
  Look { band: Band { colors: [:metal] }, fits: ["M"] },
  Look { band: metal_12, fits: ["M"], lettering: "12" },
  Look {
    band: Band { ..metal_12, inks: [:black] },
    fits: ["M"],
    lettering: "12",
    needs_words: true,
  },
  Look { band: Band { colors: [:light_blue], lettering: :plain }, fits: ["b"] },
  Look { band: Band { colors: [:blue] }, fits: ["b"], unstated: ["shade"] },
  Look { band: flag_a1, fits: ["Gf"], lettering: "A1" },
  Look { band: Band { ..flag_a1, inks: [:white] }, fits: ["Gf"], lettering: "A1" },
  Look {
    band: Band { ..flag_a1, inks: [:white, :yellow] },
    fits: ["Gf"],
    lettering: "A1",
    needs_words: true,
  },
  half_read("A*"),
  half_read("?1"),
  Look {
    band: Band { ..flag, lettering: :reads(["A1", "A7"]) },
    fits: ["Gf"],
    lettering: "#",
    needs_words: true,
  },
  Look {
    band: Band { ..flag, lettering: :unread },
    fits: ["Gf"],
    lettering: "#",
    needs_words: true,
  },
  Look { band: flag, fits: ["Gf"], unstated: ["lettering"] },
  Look { band: Band { colors: [:green] }, fits: ["Gf"], unstated: ["ring or flag", "lettering"] },
  Look { band: Band {}, fits: codes, needs_words: true },
]

// These are like none of the study's bands.
pub const wrong_looks: List<Look> = [
  Look { band: Band { colors: [:pink] }, fits: [] },
  Look { band: Band { colors: [:dark_blue, :yellow], shape: :ring }, fits: [] },
  Look { band: Band { ..metal_12, colors: [:red] }, fits: [], lettering: "12" },
  Look { band: Band { ..flag_a1, colors: [:pink] }, fits: [], lettering: "A1" },
  Look { band: Band { ..flag_a1, inks: [:black] }, fits: [], lettering: "A1" },
  Look { band: Band { ..flag, lettering: :reads(["11"]) }, fits: [], lettering: "11" },
  Look { band: Band { ..flag, lettering: :plain }, fits: [] },
]

pub data SlotPlan { code: Text, is_optional: Bool }

// The slots of UL, LL, UR and LR.
pub type LayoutPlan = List<List<SlotPlan>>

pub data Scene {
  layouts: List<LayoutPlan>,
  template: Text,
  // The parts that `omit` rows name.
  omits: List<Text>,
  bare: Text,
  between: Text,
  has_unseen: Bool,
  has_unsure: Bool,
  has_either: Bool,
  has_lettering: Bool,
  seen: Sighting,
}

pub fn Scene.table(self) -> Text {
  var rows: List<Text> = ["study S", band_rows, "write {@template}", "unknown #"]
  rows += ["bare \"{@bare}\"", "between \"{@between}\""]
  rows += @omits.map(part => "omit \"{part}\"")
  if @has_unseen { rows.push("unseen U") }
  if @has_unsure { rows.push("unsure *!") }
  if @has_either { rows.push("either <*+*>") }
  if @has_lettering { rows.push("lettering [*]") }

  for layout in @layouts {
    var row = "layout"
    for at, label in ["UL", "LL", "UR", "LR"] {
      row += " {label}:"
      for slot in layout[at] {
        row += if slot.is_optional { " [{slot.code}]" } else { " {slot.code}" }
      }
    }

    rows.push(row)
  }

  rows.join("\n")
}

// Each has the parts that `omit` rows may name. Leaving them out never makes a text ambiguous,
// which is for twins.tests to try.
const templates: List<(Text, List<Text>)> = [
  (`{UL},{LL}|{UR},{LR}`, [`{UL},`, `,{LR}`]),
  (`R={R} L={L}`, [`R={R} `, `L={L}`]),
  (`{LL}|{LR}`, [`|{LR}`, `{LL}`]),
  (`{LR},{UR}|{L}`, [`,{UR}`, `{L}`]),
  (`<{UL}>`, [`<{UL}>`]),
]

fn one_in(edit rng: random.Rng, count: Size) -> Bool { rng.below(count) == 0 }

pub fn draw(edit rng: random.Rng) -> Scene {
  worn = draw_layout(edit rng)
  var layouts: List<LayoutPlan> = [worn]
  for _ in 0..rng.below(3) {
    // The mirror image leaves the sides in doubt, and moving the joint does that to the heights.
    other: LayoutPlan = match rng.below(3) {
      0 => [worn[2], worn[3], worn[0], worn[1]]
      1 => [[], worn[0] + worn[1], worn[2] + worn[3], []]
      else => draw_layout(edit rng)
    }

    layouts.insert(rng.below(layouts.size + 1), other)
  }

  left = draw_leg(edit rng, worn[0], worn[1])
  right = draw_leg(edit rng, worn[2], worn[3])
  seen: Sighting = match rng.below(5) {
    0 => :sides_unknown(UnsidedLegs { one: left, other: right })
    1 => :sides_unknown(UnsidedLegs { one: right, other: left })
    else => :sided(Legs { left, right })
  }

  (template, parts) = pick(edit rng, templates)
  var omits = List<Text>()
  for part in parts {
    if one_in(edit rng, 3) { omits.push(part) }
  }

  Scene {
    layouts,
    template,
    omits,
    bare: pick(edit rng, ["0", ""]),
    between: pick(edit rng, ["", "."]),
    has_unseen: one_in(edit rng, 2),
    has_unsure: one_in(edit rng, 2),
    has_either: one_in(edit rng, 2),
    has_lettering: one_in(edit rng, 2),
    seen,
  }
}

fn draw_layout(edit rng: random.Rng) -> LayoutPlan {
  loop {
    layout = List.filled_by(4, _ => List.filled_by(rng.below(3), _ => SlotPlan {
      code: if one_in(edit rng, 3) { "any" } else { pick(edit rng, codes) },
      is_optional: one_in(edit rng, 4),
    }))

    if layout.any(slots => not slots.is_empty()) { return layout }
  }
}

fn draw_leg(edit rng: random.Rng, upper: [SlotPlan], lower: [SlotPlan]) -> Leg {
  if one_in(edit rng, 3) {
    return Leg.without_heights(draw_view(edit rng, upper + lower))
  }

  :halves(Halves { upper: draw_view(edit rng, upper), lower: draw_view(edit rng, lower) })
}

fn draw_view(edit rng: random.Rng, slots: [SlotPlan]) -> View {
  if one_in(edit rng, 6) { return :unseen }
  if one_in(edit rng, 15) { return :possibly_bare }

  may_have_more = one_in(edit rng, 8)
  var bands = List<Band>()
  for slot in slots {
    // Now and then a required band is missed, or a wrong one is named, which may rule the study
    // out.
    if one_in(edit rng, if slot.is_optional or may_have_more { 2 } else { 30 }) { continue }
    is_any = slot.code == "any" or one_in(edit rng, 30)
    look = pick(edit rng, looks.filter(look => is_any or look.fits.has(slot.code)))
    bands.push(Band { ..look.band, is_guess: one_in(edit rng, 6) })
  }

  if one_in(edit rng, 12) {
    imagined = Band { ..pick(edit rng, looks).band, is_guess: true }
    bands.insert(rng.below(bands.size + 1), imagined)
  }

  :banded(Stack { bands: Bands.of(bands) else return :bare, may_have_more })
}

// A scene in which the member made a mistake, or now and then two.
pub fn draw_mistaken(edit rng: random.Rng) -> Scene {
  scene = draw(edit rng)
  var legs: List<Leg> = match scene.seen {
    :sided(given) => [given.left, given.right]
    :sides_unknown(given) => [given.one, given.other]
  }

  if one_in(edit rng, 6) { legs.reverse() } else { mistake_leg(edit rng, edit legs[0]) }
  if one_in(edit rng, 3) { mistake_leg(edit rng, edit legs[1]) }
  Scene { ..scene, seen: with_legs(scene.seen, legs[0], legs[1]) }
}

pub fn with_legs(seen: Sighting, first: Leg, second: Leg) -> Sighting {
  if seen is :sided(_) { return :sided(Legs { left: first, right: second }) }
  :sides_unknown(UnsidedLegs { one: first, other: second })
}

fn mistake_leg(edit rng: random.Rng, edit leg: Leg) {
  leg = match leg {
    :heights_unknown(stack) => Leg.without_heights(mistaken(edit rng, :banded(stack)))
    :halves(halves) => :halves(match rng.below(5) {
      0 => Halves { upper: halves.lower, lower: halves.upper }
      1 | 2 => Halves { ..halves, upper: mistaken(edit rng, halves.upper) }
      else => Halves { ..halves, lower: mistaken(edit rng, halves.lower) }
    })
  }
}

fn mistaken(edit rng: random.Rng, view: View) -> View {
  :banded(stack) = view else return view
  var bands: List<Band> = copy stack.bands
  at = rng.below(bands.size)
  if at > 0 and one_in(edit rng, 2) {
    bands.swap(at - 1, at)
  } else if one_in(edit rng, 3) {
    _ = bands.remove(at)
  } else {
    bands[at] = pick(edit rng, wrong_looks).band
  }

  :banded(Stack { ..stack, bands: Bands.of(bands) else return :bare })
}
