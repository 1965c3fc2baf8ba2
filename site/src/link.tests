import ./design { bare_course }
import ./helpers/samples { dashes_layout, flag_fragment, straight_on, tangle }
import ./ride

fn dashes() -> Draft {
  draft_of("Dashes", dashes_layout(), straight_on(106)) else panic("it's fine")
}

// The bytes of a link to a straight ride.
fn body_of(name: [u8], puddles: [[u8; 4]], moves: Size) -> List<u8> {
  var body: List<u8> = [u8(name.size)]
  body.extend(name)
  body.push(u8(puddles.size))
  for puddle in puddles { body.extend(puddle) }
  for _ in 0..moves { body.extend([128, 0]) }
  body
}

const white: [u8; 4] = [1, 0, 20, 35]

test "links that have been sent go on meaning the same" {
  sent = "job=BkRhc2hlcwEBABQj" + "gACAAIAA".repeat(35) + "gAA53a9f165"
  expect fragment_for(dashes()) == sent and read_fragment(sent) == dashes()

  puddles = [white, [0, 2, 10, 10], [2, 1, 40, 10], [3, 0, 60, 10], [4, 0, 80, 10]]
  read = read_fragment(sealed(body_of("a", puddles, 106) + [192, 1])).design
  expect read.layout.puddles.map(it => (it.paint?.name else "water", it.breadth.across, it.x, it.y))
    == [
      ("water", 160, 80, 80), ("white", 40, 160, 280), ("yellow", 80, 320, 80),
      ("blue", 40, 480, 80), ("red", 40, 640, 80),
    ]
  expect read.moves()[106].is_skidding and read.moves()[106].heading.to_degrees() == 90.0
}

test "a link that was sent before trimming has trimmed guides" {
  guides = read_fragment(flag_fragment()).design.course().guides
  expect guides.map(it => (it.color.name, it.cells().size))
    == [("white", 0), ("yellow", 0), ("blue", 16), ("red", 20)]
}

test "the largest jobs read back whole, from under 6,700 characters" {
  set_time_limit(120s)
  (layout, steps) = tangle(each(0..4), 2400)
  for letter in ["漆", "😀"] {
    draft = draft_of(letter.repeat(30), layout, steps) else panic("it's within the limits")
    expect fragment_for(draft).size < 6700 and read_fragment(fragment_for(draft)) == draft
  }
}

test "a link keeps any name" (name: Text) {
  draft = draft_of(name, dashes_layout(), straight_on(106)) else return
  expect read_fragment(fragment_for(draft)) == draft
}

test "a link is damaged if it's cut anywhere, or any character is changed, dropped or added" {
  set_time_limit(120s)
  whole = fragment_for(dashes())
  for at in 0..whole.size {
    (before, after) = (whole[..at], whole[at + 1..])
    expect read_fragment(before) fails :damaged
    for swap in ["", "A", "0", "f", "-", "é", "AA"] {
      if before + swap + after != whole {
        expect read_fragment(before + swap + after) fails :damaged
      }
    }
  }
}

test "a link with a good checksum is still held to every limit" {
  expect read_fragment(sealed(body_of("a".repeat(30), List.filled(12, white), 2400))).name.size
    == 30
  for body in [
    body_of("a".repeat(31), [white], 106),
    body_of("  ", [white], 106),
    body_of("a", List.filled(13, white), 106),
    body_of("a", [white], 2401),
    body_of("a", [white], 100_000),
    body_of("a", [white], 90),
    body_of("a", [], 106),
    body_of("a", [white, [5, 0, 60, 10]], 106),
    body_of("a", [white, [1, 3, 60, 10]], 106),
    body_of("a", [white, [1, 0, 2, 10]], 106),
    body_of("a", [white, [1, 2, 60, 61]], 106),
  ] {
    expect read_fragment(sealed(body)) fails :beyond_limits
  }

  for body in [[], [9, 1], body_of([255], [white], 106), body_of("a", [white], 106) + [0]] {
    expect read_fragment(sealed(body)) fails :damaged
  }
}

test "whatever moves a link has, it's refused or its foreman scores 100" (moves: List<u8>) {
  draft = read_fragment(sealed(body_of("a", [white], 80) + moves)) catch _ { return }
  tally = ride.replay(draft.design.course(), draft.design.moves()).road.tally()
  expect ride.replay(bare_course(draft.design.layout), draft.design.moves()).road.painted_count
    >= 40
  expect tally.score() == 100 and tally.stray == 0
}
