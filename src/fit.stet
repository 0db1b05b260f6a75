// For proofs only: when a record fits a study's layouts.

import ./alignment { aligns }
import ./scheme { Layout, LegLayout, Slot }
import ./sighting { Leg, Sighting, View }

pub spec fn record_fits(seen: Sighting, layouts: [Layout]) -> Bool {
  match seen {
    :sided(legs) => legs_fit(legs.left, legs.right, layouts)
    :sides_unknown(legs) =>
      legs_fit(legs.one, legs.other, layouts) or legs_fit(legs.other, legs.one, layouts)
  }
}

pub spec fn legs_fit(left: Leg, right: Leg, layouts: [Layout]) -> Bool {
  any layout in layouts {
    leg_fits(left, layout.left) and leg_fits(right, layout.right)
  }
}

pub spec fn leg_fits(leg: Leg, layout: LegLayout) -> Bool {
  match leg {
    :halves(halves) =>
      view_fits(halves.upper, layout.upper) and view_fits(halves.lower, layout.lower)
    :heights_unknown(stack) => aligns(stack.bands, layout.upper, stack.may_have_more)
      or aligns(stack.bands, layout.lower, stack.may_have_more)
      or aligns(stack.bands, layout.upper + layout.lower, stack.may_have_more)
  }
}

pub spec fn view_fits(view: View, slots: [Slot]) -> Bool {
  match view {
    :unseen | :possibly_bare => true
    :bare => aligns([], slots, false)
    :banded(stack) => aligns(stack.bands, slots, stack.may_have_more)
  }
}
