import ./generated
import ./parser
import ./snippets { routine_of }

// Describes the plan for these statements. A record's pieces are listed by their sizes, with `-` if
// they're unused, or else any reasons that keep them in memory.
fn plan_of(statements: Str, limit: Limit = 64) -> Text {
  routine = routine_of("f(p, i)", "{statements}; return")
  var out = ""
  for piece in make(routine, limit).pieces {
    record = routine.record_at(piece.span.start)
    if record.start == piece.span.start { out.add(" {record.name}:") }
    out.add(" {piece.span.size()}{if piece.home is :unused { "-" } else { "" }}")
    for reason in piece.reasons { out.add("/{reason.name}") }
  }

  out.trim()
}

test "a record is cut where it's used" {
  expect plan_of("local a 16; x = load4 a; x = load8 a+8") == "a: 4 4- 8"
  expect plan_of("local a 8; x = load8 a; store1 a+2, 0; x = load4 a+1") == "a: 1 1 1 2 3"
  expect plan_of("local a 8; local b 8; store8 a, 1") == "a: 8- b: 8-"
  expect plan_of("") == ""
}

test "cuts and needs are carried across copies" {
  copies = "local a 12; local b 12; local c 16; copy b, a, 12; copy c+4, b, 12"
  expect plan_of("{copies}; store2 a, 1; x = load4 c+4") == "a: 2 2 8- b: 2 2 8- c: 4- 2 2 8-"
}

test "only the part that escapes or is indexed stays in memory" {
  expect plan_of("local a 24; q = addr a+8, 4; x = load1 a+12[i of 4 by 1]; copy [p], a, 24")
    == "a: 8 8/escaped/indexed 8"
}

test "memory takes no cuts, and needs what's copied into it" {
  expect plan_of("local a 8; local b 8; q = addr b+2, 6; store1 b+4, 0; copy b, a, 8")
    == "a: 2- 6 b: 2- 6/escaped"
}

test "a stretch with no cuts becomes words, unless it's long" {
  expect plan_of("local a 20; copy [p], a, 20") == "a: 8 8 4"
  expect plan_of("local a 64; copy [p], a, 64") == "a: 8 8 8 8 8 8 8 8"
  expect plan_of("local a 69; store4 a, 1; copy [p], a, 69") == "a: 4 65/bulk"
  expect plan_of("local a 4096; copy a, [p], 4096; x = load4 a") == "a: 4 4092-"
}

test "long stretches stay in memory only if their words would give a block too many pieces" {
  // Each stretch of 9 bytes is two words, and each field is one.
  stores = "local a 64; store1 a+9, 1; store1 a+19, 1; store8 a+29, 1"
  expect plan_of("{stores}; copy [p], a, 37", 9) == "a: 8 1 1 8 1 1 8 1 8 27-"
  expect plan_of("{stores}; copy [p], a, 38", 9) == "a: 9/bulk 1 9/bulk 1 9/bulk 8 1 26-"

  // A stretch that's unused or too long is one piece, and one outside the block isn't affected.
  expect plan_of("{stores}; fill a, 0, 64; copy [p], a, 9", 9) == "a: 8 1 55-"
  expect plan_of("{stores}; copy [p], a+9, 55", 9) == "a: 9- 1 8 1 1 8 1 8 27/bulk"
  expect plan_of("{stores}; copy [p], a, 38; copy [p], a+38, 9", 9).ends_with(" 8 1 8 1 17-")
}

test "neighbors that are joined count as one piece" {
  read_part = "local a 80; store1 a+9, 1; store1 a+19, 1; copy [p], a, 29"
  expect plan_of("{read_part}; store1 a+40, 1; fill a, 0, 80", 9) == "a: 8 1 1 8 1 1 8 1 51-"
  expect plan_of("{read_part}; q = addr a+40, 4; copy [p], a, 80", 9)
    == "a: 8 1 1 8 1 1 8 1 51/escaped/bulk"
}

test "a block that would shatter stays in memory" {
  expect plan_of("local a 9; copy a+1, a, 8; x = load8 a+1", 8) == "a: 1 1 1 1 1 1 1 1 1"
  expect plan_of("local a 4000000008; copy a+1, a, 3999999999; x = load8 a+4000000000")
    == "a: 4000000000/crowded 8"
}

test "a crowded block doesn't take the other side of its copy with it" {
  stores = List.filled_by(12, at => "store1 a+{at}, 1").join("; ")
  expect plan_of("local a 16; local b 16; {stores}; copy b, a, 16; x = load4 b+2", 8)
    == "a: 16/crowded b: 2- 4 10-"
}

test "a fill, or a copy to or from outside, stays in memory if it has one piece too many" {
  block = each("fill a, 1, 16", "copy [p], a, 16", "copy a, [p], 16")
  expect plan_of("local a 16; {byte_loads(7)}; {block}", 8).starts_with("a: 1 1 1 1 1 1 1 9")
  expect plan_of("local a 16; {byte_loads(8)}; {block}", 8) == "a: 16/crowded"
}

test "a block with just one piece too many doesn't crowd the other side of its copy either" {
  expect plan_of("local b 16; local a 16; {byte_loads(8)}; copy b, a, 16; x = load4 b+10", 8)
    == "b: 10- 4 2- a: 16/crowded"
}

fn byte_loads(count: Size) -> Text { List.filled_by(count, at => "x = load1 a+{at}").join("; ") }

type SmallLimit = Int where 8 <= it <= 24

// A record of 1,000 bytes, whose fields are used this far apart.
type Gaps = List<Gap> where it.size <= 24
type Gap = Int where 1 <= it <= 40

fn expect_blocks_within(limit: Limit, text: Str) {
  for _, routine in parser.parse(text).routines {
    pieces = make(routine, limit).pieces
    for instruction in routine.body {
      blocks: List<(Place, Offset)> = match instruction {
        :fill(place, _, size) => [(place, size)]
        :copy_block(to, from, size) => [(to, size), (from, size)]
        else => []
      }

      for (place, size) in blocks {
        :local(start) = place else continue
        expect pieces.count(piece => piece.span.overlaps(Span(start, size))) <= limit
      }
    }
  }
}

test "no block of a random routine has more pieces than the limit" (seed: u32, limit: SmallLimit) {
  expect_blocks_within(limit, generated.program_text(seed))
}

test "no block has more pieces than the limit, wherever its fields lie" (
  gaps: Gaps,
  limit: SmallLimit,
) {
  var text = "routine f(p) \{\nlocal a 1000\nlocal b 1000\n", end = 0
  for gap in gaps {
    end += gap
    text.add("store1 a+{end - 1}, 1\n")
  }

  size = end + 1
  block = each("copy b, a, {size}\ncopy [p], b, {size}", "fill a, 1, {size}\ncopy [p], a, {size}")
  expect_blocks_within(limit, "{text}{block}\nreturn\n}")
}
