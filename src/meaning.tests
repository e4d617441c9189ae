// The proofs are about meaning.stet, and the command runs machine.stet. These compare the two.
import ./following/follow { Followed }
import ./machine { Machine }
import ./parser

type Small = Int where 0 <= it < 8
type Spot = known(Small) | indexed(Small) | by_pointer(Small) | followed(Small)

type Action =
  | load(Spot, Width)
  | store(Spot, Width)
  | copy_block(Spot, Spot, Width)
  | fill(Spot, u8, Width)
  | compute(ir.Operator, u64)
  | choose(Small)
  | skip_if_odd(Spot)

type Actions = List<Action> where it.size <= 6

// Some indexes are out of range, and some pointers stray from the 12 bytes that escape.
fn spelled(spot: Spot) -> Text {
  match spot {
    :known(at) => "a+{at}"
    :indexed(at) => "a+{at}[i of 4 by 3]"
    :by_pointer(at) => "[p+{at - 1}]"
    :followed(at) => "[r+{at}]"
  }
}

fn statement(action: Action, number: Int) -> Text {
  match action {
    :load(from, width) => "x = load{width} {spelled(from)}\nv = v + x"
    :store(to, width) => "store{width} {spelled(to)}, v"
    :copy_block(to, from, size) => "copy {spelled(to)}, {spelled(from)}, {size}"
    :fill(to, byte, size) => "fill {spelled(to)}, {byte}, {size}"
    :compute(operator, right) => "v = v {operator.symbol} {right}"
    :choose(element) => "i = {min(element, 4)}"
    :skip_if_odd(to) => "x = v & 1\nif x goto l{number}\nstore1 {spelled(to)}, 99\nl{number}:"
  }
}

// The routines here never jump backward, so they take fewer steps than they have instructions.
spec fn modeled(routine: Routine, order: Order, argument: u64) -> [u64]? {
  start = State {
    routine,
    order,
    frame: 0x7000_0000_0000,
    values: [argument],
    memory: repeated_byte(0, 32),
    written: [],
    calls: [],
    replies: [],
  }

  var point = (0, start)
  for steps in 0..routine.body.size {
    if routine.body.get(point.0) is some(:leave(_)) {
      ran = start.outcome(routine.body, steps) else return none
      return ran.results
    }

    point = point.1.advance(routine.body, point.0) else return none
  }

  none
}

fn program_of(actions: Actions) -> ir.Program {
  var text = "routine f(v) \{\nlocal a 24\ni = 1\np = addr a+2, 12\nr = addr a+8, 16\n"
  text.add("store8 a, 0x1122334455667788\nstore8 a+8, 0x99aabbccddeeff01\n")
  for number, action in actions { text.add("{statement(action, number)}\n") }
  text.add("x = load8 a\ny = load8 a+8\nz = load8 a+16\nreturn p, v, x, y, z\n}")
  program = parser.parse(text) catch e { panic("{e.message}") }
  Followed.of(program).marked
}

// Returns none if the machine stops early.
fn results_of(actions: Actions, order: Order, argument: u64) -> List<u64>? {
  tested claim result == modeled(program_of(actions).routines["f"], order, argument)

  sample = ir.Sample { routine: "f", arguments: [argument] }
  Machine(program_of(actions)).run(sample, order, 0, 1000).results catch _ { return none }
}

// The claim on `results_of` makes the comparison, since only a claim can run the model.
test "the machine returns what the proofs say, and faults when they do" (
  actions: Actions,
  order: Order,
  argument: u64,
) {
  set_time_limit(120s)
  if results_of(actions, order, argument) is some(results) { expect results.size == 5 }
}
