// A job as the text that follows the # of a link. That's "job=", its bytes in base64, and their
// checksum in hex, since a chat app may drop a dash from a link's end. The bytes are:
//
//     the name's size, and the name
//     how many puddles there are, and for each its paint, its breadth, x / 8 and y / 8
//     two bytes for each step
//
// Links last for ever, so another format would need another prefix.
import codec
import crc
import ./design { Draft, draft_of, most_moves }
import ./paint { Color }
import ./puddle_layout { Breadth, Layout, RoundPuddle, snap }
import ./step { Step }

const prefix = "job="
const checksum_digits = 8
const paints: List<Color?> = [none, :white, :yellow, :blue, :red]

pub type Refusal = damaged | beyond_limits

pub fn fragment_for(draft: Draft) -> Text {
  var body = List<u8>()
  body.push(u8(draft.name.size))
  body.extend(draft.name)
  body.push(u8(draft.design.layout.puddles.size))
  for puddle in draft.design.layout.puddles {
    paint = paints.find(puddle.paint) else panic("every paint is listed")
    body.extend([u8(paint), u8(Int(puddle.breadth)), u8(puddle.x / snap), u8(puddle.y / snap)])
  }

  for step in draft.design.steps { body.put_be16(u16(step)) }
  sealed(body)
}

fn sealed(body: [u8]) -> Text {
  "{prefix}{codec.base64_url(body)}{crc.crc32(0, body).hex(checksum_digits)}"
}

fn unsealed(fragment: Str) -> List<u8>? {
  rest = (try fragment.strip_prefix(prefix)).bytes
  if rest.size < checksum_digits { return none }
  body = try codec.from_base64_exact(rest[..rest.size - checksum_digits], codec.base64_url_safe)
  if sealed(body) == fragment { body } else { none }
}

pub fn read_fragment(fragment: Str) -> Draft fails Refusal {
  body = unsealed(fragment) else fail :damaged
  (name, after_name) = cut_counted(body, 1) else fail :damaged
  (puddles, moves) = cut_counted(after_name, 4) else fail :damaged
  if moves.size % 2 != 0 { fail :damaged }

  // This comes first, so that a huge link isn't ridden.
  if moves.size / 2 > most_moves { fail :beyond_limits }
  var layout = Layout {}, steps = List<Step>()
  for bytes in puddles.chunks(4) {
    if not layout.add(puddle_from(bytes) else fail :beyond_limits) { fail :beyond_limits }
  }

  for pair in moves.chunks(2) { steps.push(256 * Int(pair[0]) + Int(pair[1])) }
  draft_of(name.utf8() else fail :damaged, layout, steps) else fail :beyond_limits
}

// The first byte counts the items after it. Returns their bytes, and the rest.
fn cut_counted(bytes: [u8], item_size: u8) -> ([u8], [u8])? {
  end = 1 + Int(try bytes.first()) * Int(item_size)
  if end > bytes.size { none } else { (bytes[1..end], bytes[end..]) }
}

fn puddle_from(bytes: [u8]) -> RoundPuddle? {
  [paint, breadth, column, row] = bytes else return none
  RoundPuddle.at(
    try paints.get(paint),
    try Breadth.all.get(breadth),
    snap * Int(column),
    snap * Int(row),
  )
}
