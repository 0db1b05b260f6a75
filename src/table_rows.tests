import ./scheme { LegLayout }

const red = Mark { code: "R", color: :red }
const metal = Mark { code: "X", color: :metal, engraving: :either }
const known: Names = Map.of_pairs([("R", [red]), ("X", [metal])])

test "a band's row" {
  expect read_mark("R red") == red and read_mark("X metal") == metal
  expect read_mark("gf light-green flag lettered @# A## in grey") == Mark {
    code: "gf",
    color: :light_green,
    is_flag: true,
    engraving: :lettered(["@#", "A##"]),
    ink: :gray,
  }

  expect read_mark(
    each("R", "R rouge", "R red ring", "R red lettered in", "R red lettered flag")
  ) fails :bad_band
}

test "a group's row" {
  expect read_group("any R X R", known) == ("any", [red, metal])
  expect read_group("any", known) fails :bad_group
  expect read_group("any Z", known) fails :unknown_code
}

test "a layout's row" {
  expect read_layout("LR: R [X]  UL: X", known) == Layout {
    left: LegLayout { upper: [Slot { marks: [metal] }] },
    right: LegLayout { lower: [Slot { marks: [red] }, Slot { marks: [metal], is_optional: true }] },
  }

  expect read_layout(each("", "R", "L: R", "LL: R LL: X"), known) fails :bad_layout
  expect read_layout("LL: Z", known) fails :unknown_code
}

test "a template's row" {
  left = Field { position: Position { side: :left, extent: :whole } }
  expect read_template(`L={L};`) == [:literal("L="), :field(left), :literal(";")]
  expect read_template(each(`L:R`, `{L`, `{X}`, `{L}{UL}`, `{LR}{LR}`)) fails :bad_template
}

test "an omit row" {
  template = read_template(`<L={L};>`)
  left = Field {
    position: Position { side: :left, extent: :whole },
    omit_with: Frame { before: "L=", after: ";" },
  }

  expect read_omit(`L={L};`, template) == [:literal("<"), :field(left), :literal(">")]
  expect read_omit(
    each("", `L=`, `{L`, `{X}`, `{R}`, `{UL}`, `<{L}`, `{L}>`, `l={L}`, `{L} `),
    template,
  ) fails :bad_omit
}

test "a frame's row" {
  expect read_frame("(*)") == Frame { before: "(", after: ")" }
  expect read_frame(each("()", "**")) fails :bad_frame
  expect read_alternatives("(*/*)").between == "/"
  expect read_alternatives("(*)") fails :bad_frame
}
