// Generated sightings, which are small enough for their bands to repeat and to fit a scheme.

import ./sighting { Band, Bands, Halves, Leg, Legs, Sighting, Stack, UnsidedLegs, View }

pub const sample_bands: List<Band> = [
  Band { colors: [:red] },
  Band { colors: [:white], shape: :ring },
  Band { colors: [:metal] },
  Band { colors: [:blue] },
  Band { colors: [:light_blue], lettering: :plain },
  Band { colors: [:blue, :green] },
  Band { colors: [:red], is_guess: true },
  Band {},
  Band { shape: :flag, lettering: :unread, is_guess: true },
  Band { colors: [:green], shape: :flag, lettering: :reads(["A1"]) },
  Band { colors: [:green], lettering: :reads(["A?", "*8"]), inks: [:white, :yellow] },
]

pub type BandChoice = Int where 0 <= it < 11
pub type BandChoices = List<BandChoice> where it.size <= 3
pub type ViewChoice = unseen | possibly_bare | whole(BandChoices) | partial(BandChoices)
pub type LegChoice = halves(ViewChoice, ViewChoice) | whole(ViewChoice)
pub data Sample { first: LegChoice, second: LegChoice, is_sided: Bool }

pub fn ViewChoice.view(self) -> View {
  match self {
    :unseen => :unseen
    :possibly_bare => :possibly_bare
    :whole(choices) | :partial(choices) => {
      bands = Bands.of(choices.map(choice => sample_bands[choice])) else return :bare
      :banded(Stack { bands, may_have_more: self is :partial(_) })
    }
  }
}

pub fn LegChoice.leg(self) -> Leg {
  match self {
    :halves(upper, lower) => :halves(Halves { upper: upper.view(), lower: lower.view() })
    :whole(choice) => Leg.without_heights(choice.view())
  }
}

pub fn Sample.sighting(self) -> Sighting {
  if @is_sided {
    return :sided(Legs { left: @first.leg(), right: @second.leg() })
  }

  :sides_unknown(UnsidedLegs { one: @first.leg(), other: @second.leg() })
}
