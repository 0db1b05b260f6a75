import ./description
import ./sighting { Halves, Legs }

const palette = [
  Mark { code: "R", color: :red },
  Mark { code: "G", color: :green },
  Mark { code: "g", color: :light_green },
  Mark { code: "N", color: :dark_blue },
  Mark { code: "O", color: :orange },
  Mark { code: "Of", color: :orange, is_flag: true },
  Mark { code: "W", color: :white, engraving: :lettered([]), ink: :black },
  Mark { code: "M", color: :metal, engraving: :either },
  Mark { code: "Y", color: :yellow },
  Mark { code: "y", color: :yellow },
]

const poor = Signs { bare: "-" }

const rich = Signs {
  bare: "0",
  unseen: "U",
  between_bands: ".",
  lettering: Frame { before: "(", after: ")" },
  unsure: Frame { before: "", after: "?" },
  either: Alternatives { frame: Frame { before: "[", after: "]" }, between: "|" },
}

// What the poor signs and the rich ones write, each with a "+" if it needs words.
fn both_ways(text: Str) -> Text {
  :sided(Legs { left: :halves(Halves { lower, .. }), .. }) =
    description.read("LL: {text}") else panic("the description names a position")
  [poor, rich]
    .map(
      signs => signs.write(lower, palette)
        + if signs.can_express(lower, palette) { "" } else { "+" }
    )
    .join(" ")
}

test both_ways {
  "none"                                => "- 0"
  "not seen"                            => "?+ U"
  "maybe none"                          => "?+ U+"
  "red over navy over lime"             => "RNg R.N.g"
  "at least red"                        => "R+ R+"
  "red?"                                => "R+ R?"
  "purple?"                             => "?+ ??+"
  "red or navy"                         => "?+ [R|N]"
  "red or pink"                         => "R+ R+"
  "red over a flag"                     => "R?+ R.?+"
  "blue"                                => "N+ N+"
  "green"                               => "?+ [G|g]+"
  "orange"                              => "O+ O+"
  "orange ring over orange flag"        => "OOf O.Of"
  "white"                               => "W+ W+"
  "white with black letters A1"         => "W+ W(A1)"
  "white ?1"                            => "W+ W(?1)+"
  "white A3 or A8"                      => "W+ W(?)+"
  "white A*"                            => "W+ W(A*)+"
  "white A1?"                           => "W+ W(A1?)+"
  "white, unreadable"                   => "W+ W(?)+"
  "white with black or blue letters A1" => "W+ W(A1)+"
  "metal 12"                            => "M+ M(12)"
  "metal with black letters 12"         => "M+ M(12)+"
  "navy or red?"                        => "?+ [N|R]?"
  "maybe white A1"                      => "W+ W(A1)?"
  "yellow"                              => "?+ [Y|y]+"
  "light green"                         => "g g"
  "dark green"                          => "G+ G+"
}
