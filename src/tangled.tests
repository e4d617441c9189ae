// Writes random routines that reuse a few variables for numbers and addresses, and jump anywhere.
// They may fault, never return, or have statements that no path reaches.
import random

const variables = ["p", "q", "r", "i", "j"]

type Writer { rng: random.Rng, label_count: Int, skip_count: Int = 0 }

// The first routine is `f(out, c)`, which branches on the bits of `c`. It has about this many
// parts.
pub fn program_text(seed: Int, size: Size) -> Text {
  var rng = random.new(seed)
  label_count = 1 + rng.below(1 + size / 4)
  var writer = Writer { rng, label_count }
  var parts = List.filled_by(size, _ => writer.part())
  for label in 0..label_count { parts.insert(writer.rng.below(parts.size + 1), "l{label}:") }

  // The last lines are never run, and just give each variable an assignment.
  """
    routine f(out, c) \{
    local a 16
    local b 16
    copy a, [out], 16
    {if writer.rng.chance(0.8) { "p = addr a, 16\nq = addr b+4, 12" } else { "" }}
    {parts.join("\n")}
    copy [out], a, 16
    copy [out+16], b, 16
    return h
    {variables.map(name => "{name} = 0").join("\n")}
    h = 0
    return h
    }
    routine g(x) \{
    y = load1 [x]
    y = y + 1
    store1 [x], y
    return y, x
    }
    routine four() \{
    return 0, 1, 2, 1000
    }
    """
}

fn Writer.pick(edit self, choices: [Str]) -> Text { choices[@rng.below(choices.size)] }

// Each variable is mostly used for one kind of value, or few addresses would be followed.
fn Writer.pointer(edit self) -> Text {
  if @rng.chance(0.97) { @pick(["p", "p", "q", "q", "r"]) } else { @pick(["i", "j", "out"]) }
}

fn Writer.counter(edit self) -> Text {
  if @rng.chance(0.97) { @pick(["i", "j"]) } else { @pick(["p", "r", "c"]) }
}

fn Writer.number(edit self) -> Text {
  if @rng.chance(0.3) { @counter() } else { @pick(["0", "0", "1", "1", "2", "4", "-1"]) }
}

fn Writer.place(edit self) -> Text {
  match @rng.below(8) {
    0..=4 => "[{@pointer()}{@pick(["", "", "", "+1", "+4", "+4", "+8", "-1"])}]"
    5..=6 => "{@pick(["a", "b"])}[{@counter()} of 3 by 4]"
    else => @pick(["a+2", "b+8", "[out]"])
  }
}

fn Writer.part(edit self) -> Text {
  size = @pick(["1", "2", "4", "8"])
  label = "l{@rng.below(@label_count)}"
  match @rng.below(45) {
    0..=3 => "{@pointer()} = addr {@pick(["a, 16", "a+4, 8", "b, 16", "b+8, 8"])}"
    4..=5 => "{@pointer()} = {@pointer()}"
    6..=8 => "{@pointer()} = {@pointer()} {@pick(["+", "+", "-"])} {@number()}"
    9 => "{@pointer()} = {@number()} {@pick(["+", "+", "+", "-"])} {@pointer()}"
    10..=12 => "{@counter()} = {@number()}"
    13..=15 => "{@counter()} = {@counter()} {@pick(["+", "-", "*", "&", "<"])} {@number()}"
    16..=20 => "x = load{size} {@place()}\nh = h * 1000003\nh = h + x"
    21..=25 => "store{size} {@place()}, {@pick(["h", "c", "0x0102030405060708"])}"
    26..=28 => "copy {@place()}, {@place()}, {size}"
    29 => "fill {@place()}, 7, {size}"
    30..=35 => "x = c & 1\nc = c >> 1\nif x goto {label}"
    36 => @pick(["goto {label}", "return h", "if 0 goto {label}"])
    37..=41 => @pointer_test()
    else => @rare_part(label)
  }
}

// Most of these are settled, if their pointers are known. An answer goes on to be used as a number.
fn Writer.pointer_test(edit self) -> Text {
  // This makes `r` 0 if `p` is the frame's first byte.
  may_wrap = @rng.chance(0.05)
  (setup, tested) = if may_wrap { ("r = p - 0x700000000000", "r") } else { ("", @pointer()) }

  // A branch that's always taken would never end if it went backward, so this one skips a part.
  if @rng.chance(0.25) {
    @skip_count += 1
    label = "k{@skip_count}"
    return "{setup}\nif {tested} goto {label}\n{@part()}\n{label}:"
  }

  var left = tested
  var right = if @rng.chance(0.5) { @pointer() } else { @pick(["0", "0", "0", "i", "1"]) }
  if @rng.chance(0.3) { swap(edit left, edit right) }
  operator = if @rng.chance(0.9) { @pick(["==", "!="]) } else { @pick(["<", "<="]) }
  answer = @counter()
  "{setup}\n{answer} = {left} {operator} {right}\nh = h * 3\nh = h + {answer}"
}

// Most of these make an address escape.
fn Writer.rare_part(edit self, label: Str) -> Text {
  match @rng.below(10) {
    0 => "call g({@pointer()})"
    1 => "{@counter()}, {@pointer()} = call g(out)"
    2 => "store8 {@place()}, {@pointer()}"
    3 => "{@pointer()} = load8 {@place()}"
    4 => "h = {@pointer()} {@pick(["==", "-", "+", "|"])} {@pointer()}"
    5 => "if {@pointer()} goto {label}"
    6 => "return {@pointer()}"
    7 => "i, i = call g(out)"
    8 => "{List.filled_by(4, _ => @pick(variables)).join(", ")} = call four()"
    else => "{@pointer()} = out"
  }
}
