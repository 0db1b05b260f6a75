test could_read {
  "A12", "@##"   => true
  "A12", "@#?"   => true
  "A12", "B##"   => false
  "AB2", "@##"   => false
  "112", "@##"   => false
  "A1", "@##"    => false
  "A?2", "@##"   => true
  "A??", "@#"    => false
  "A12?", "B##"  => true
  "A*", "@##"    => true
  "1*", "@##"    => false
  "*2", "@##"    => true
  "*B", "@##"    => false
  "A1*2", "@##"  => true
  "A1*12", "@##" => false
}

test "a shade only rules out another shade" {
  navy = Mark { code: "N", color: :dark_blue }
  expect navy.resembles(Band { colors: [each(Color.blue, Color.dark_blue)] })
  expect not navy.resembles(Band { colors: [:light_blue, :dark_green] })
  expect Mark { code: "B", color: :blue }.resembles(Band { colors: [:light_blue] })
}

test "what wasn't noted rules nothing out, and what was noted does" {
  flag = Mark {
    code: "Gf",
    color: :green,
    is_flag: true,
    engraving: :lettered(["@#"]),
    ink: :white,
  }

  expect flag.resembles(Band {})
  expect flag.resembles(Band { shape: :flag, lettering: :reads(["11", "I1"]), inks: [:white] })
  expect not flag.resembles(
    each(
      Band { shape: :ring },
      Band { lettering: :plain },
      Band { lettering: :reads(["11"]) },
      Band { lettering: :unread, inks: [:black] },
    )
  )

  ring = Mark { code: "G", color: :green }
  expect not ring.resembles(each(Band { shape: :flag }, Band { lettering: :unread }))
}
