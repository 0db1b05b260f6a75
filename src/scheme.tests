import ./description
import ./samples { Sample }
import ./wording

const metal = Slot { marks: [Mark { code: "M", color: :metal }] }
const flag = Slot { marks: [Mark { code: "Gf", color: :green, is_flag: true, engraving: :either }] }
const color = Slot { marks: [Mark { code: "R", color: :red }, Mark { code: "B", color: :blue }] }

const flagged = Layout {
  left: LegLayout { upper: [flag], lower: [color, color] },
  right: LegLayout { lower: [Slot { ..color, is_optional: true }, metal] },
}

fn ways_to_fit(text: Str) -> Int { fitting_sides(description.read(text), [flagged]).size }

test ways_to_fit {
  "Gf,RB:-,RM"                         => 1
  "Gf,RB:-,M"                          => 1
  "Gf,RB:-,MR"                         => 0
  "?:?"                                => 1
  "?:-"                                => 0
  "right: none?"                       => 1
  "-,RB:?"                             => 0
  "left: red over blue"                => 1
  "LL: red"                            => 0
  "LL: at least red"                   => 1
  "LL: at least red over red over red" => 0
  "LL: red over yellow"                => 0
  "LL: red over yellow or blue"        => 1
  "LL: red over yellow?"               => 1
  "LL: red over blue over yellow?"     => 1
  "metal on one leg"                   => 1
  "one leg: red over something"        => 2
  "one leg: hidden"                    => 1
}

fn placed(text: Str, layouts: [LegLayout]) -> Text? {
  :sided(Legs { left: :heights_unknown(stack), .. }) = description.read(text) else return none
  wording.of_leg("left", :halves(try infer_heights(stack, layouts)))
}

test "heights are inferred only where the layouts leave no choice" {
  expect placed("left: RB", [flagged.left])
    == "left leg: upper not seen, lower red over blue or black"
  expect placed("left: GRR", [flagged.left]) == "left leg: upper green, lower red over red"
  expect placed("left: R?/M", [flagged.right])
    == "left leg: upper not seen, lower red (unsure) over metal"
  expect placed("left: M", [flagged.right, LegLayout { upper: [metal] }]) is none
}

// A slow model, which tries every way of matching bands with slots.
fn can_match(bands: [Band], slots: [Slot], is_partial: Bool) -> Bool {
  slot = slots.first() else return bands.all(band => band.is_guess)
  if (is_partial or slot.is_optional) and can_match(bands, slots[1..], is_partial) { return true }

  band = bands.first() else return false
  if band.is_guess and can_match(bands[1..], slots, is_partial) { return true }
  (band.is_guess or slot.marks.any(mark => mark.resembles(band)))
    and can_match(bands[1..], slots[1..], is_partial)
}

fn model_fits(leg: Leg, layout: LegLayout) -> Bool {
  match leg {
    :halves(halves) => [(halves.upper, layout.upper), (halves.lower, layout.lower)].all(
      ((view, slots)) => {
        is_partial = if view is :banded(stack) { stack.may_have_more } else { view is not :bare }
        can_match(view.bands(), slots, is_partial)
      }
    )
    :heights_unknown(stack) => [layout.upper, layout.lower, layout.upper + layout.lower].any(
      slots => can_match(stack.bands, slots, stack.may_have_more)
    )
  }
}

type SlotKind = Int where 0 <= it < 3
type SlotChoices = List<(SlotKind, Bool)> where it.size <= 3

fn slots_of(choices: SlotChoices) -> List<Slot> {
  choices.map(((kind, is_optional)) => Slot {
    marks: [color, metal, flag][kind].marks,
    is_optional,
  })
}

test "a leg fits exactly when the model says" (
  sample: Sample,
  upper: SlotChoices,
  lower: SlotChoices,
) {
  layout = LegLayout { upper: slots_of(upper), lower: slots_of(lower) }
  for leg in [sample.first.leg(), sample.second.leg()] {
    expect layout.fits(leg) == model_fits(leg, layout)
  }
}
