// Writes random routines that never fault, and whose accesses overlap a great deal.
import random

// A record, or the bytes that a pointer may reach.
data Area { name: Text, size: Int }

type Writer {
  rng: random.Rng,
  text: Text = "",
  records: List<Area> = [],
  pointers: List<Area> = [],
  label_count: Int = 0,
}

// The first routine is `f(p, q, v, w)`. It may call `g`, and hands it an escaped address.
pub fn program_text(seed: Int) -> Text {
  var writer = Writer { rng: random.new(seed) }
  writer.routine("f", 200)
  writer.routine("g", 4)
  writer.text
}

fn Writer.line(edit self, line: Str) { @text.add("{line}\n") }

// Every routine may use `room` bytes at p, and 200 at q.
fn Writer.routine(edit self, name: Str, room: Int) {
  @line("routine {name}(p, q, v, w) \{")
  @records.clear()
  @pointers = [Area { name: "p", size: room }, Area { name: "q", size: 200 }]
  largest = [8, 16, 32, 100][@rng.below(4)]
  for number in 0..1 + @rng.below(4) {
    record = Area { name: "r{number}", size: 1 + @rng.below(largest) }
    @line("local {record.name} {record.size}")
    if @rng.chance(0.6) { @line("copy {record.name}, [q+{number}], {record.size}") }
    for _ in 0..[0, 0, 1, 2][@rng.below(4)] { @escape(record) }
    @records.push(record)
  }

  @line("h = 0")
  for _ in 0..@rng.below(16) { @statement(name == "f") }
  for record in @records.list() {
    if @rng.chance(0.5) { @line("copy [q], {record.name}, {record.size}") }
  }

  for pointer in @pointers.list() { @line("copy [q], [{pointer.name}], {min(pointer.size, 40)}") }
  @line("return h, v\n}")
}

fn Writer.escape(edit self, record: Area) {
  offset = @rng.below(record.size)
  pointer = Area { name: "e{@pointers.size}", size: 1 + @rng.below(record.size - offset) }
  @line("{pointer.name} = addr {record.name}+{offset}, {pointer.size}")
  @pointers.push(pointer)
}

// Returns a size that some record has room for.
fn Writer.size_up_to(edit self, most: Int) -> Int {
  room = min(most, @records[@rng.below(@records.size)].size)
  if @rng.chance(0.3) { room } else { 1 + @rng.below(room) }
}

fn Writer.place(edit self, size: Int) -> Text {
  if @rng.chance(0.25) and @rng.choice(@pointers.filter(one => one.size >= size)) is some(pointer) {
    return "[{pointer.name}+{@rng.below(pointer.size - size + 1)}]"
  }

  record =
    @rng.choice(@records.filter(one => one.size >= size)) else panic("the size fits a record")
  offset = @rng.below(record.size - size + 1)
  slack = record.size - size - offset
  if slack == 0 or @rng.chance(0.92) { return "{record.name}+{offset}" }

  @line("i = w & 1\nw = w >> 1")
  "{record.name}+{offset}[i of 2 by {1 + @rng.below(slack)}]"
}

fn Writer.statement(edit self, may_call: Bool) {
  match @rng.below(12) {
    0..=2 => {
      width = @size_up_to(8)
      @line("x = load{width} {@place(width)}\nh = h * 1000003\nh = h + x")
    }
    3..=5 => {
      width = @size_up_to(8)
      value = ["v", "h", "{@rng.next()}", @pointers[@rng.below(@pointers.size)].name][@rng.below(4)]
      @line("store{width} {@place(width)}, {value}\nv = v * 0x9e3779b97f4a7c15")
    }
    6..=8 => {
      size = @size_up_to(100)
      @line("copy {@place(size)}, {@place(size)}, {size}")
    }
    9 => {
      size = @size_up_to(100)
      @line("fill {@place(size)}, {@rng.below(256)}, {size}")
    }
    10 => @branch_or_loop(may_call)
    else => if may_call and @rng.choice(@pointers.filter(one => one.size >= 4)) is some(pointer) {
      @line("h, v = call g({pointer.name}, q, h, w)")
    }
  }
}

fn Writer.branch_or_loop(edit self, may_call: Bool) {
  @label_count += 1
  (label, counter) = ("l{@label_count}", "n{@label_count}")
  is_loop = @rng.chance(0.5)
  @line(
    if is_loop { "{counter} = 2\n{label}:" } else { "c = w & 1\nw = w >> 1\nif c goto {label}" }
  )
  for _ in 0..1 + @rng.below(3) { @statement(may_call) }
  @line(if is_loop { "{counter} = {counter} - 1\nif {counter} goto {label}" } else { "{label}:" })
}
