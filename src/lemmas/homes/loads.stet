// A load gets its bits from the top down, a part at a time.
part of homes

proof fn get_bits(
  homes: Homes,
  before: State,
  after: State,
  holder: Holder,
  offset: Offset,
  part: Part,
) {
  spec whole = homes.order.value_of(before.read(offset, part.width), part.width)

  require homes.matches(before, after),
    homes.is_access(:local(offset), part.width),
    before.can_access(:local(offset), part.width)
  require holder is not :nothing,
    homes.holds(holder, :local(offset), part.offset, part.offset + part.size)

  claim get(after, holder, part.size) == part.extract(homes.order, whole)

  get_part(
    homes,
    before,
    after,
    holder,
    :local(offset),
    part.width,
    part.offset,
    part.offset + part.size,
  )
  byte_order.part_has_its_bytes(homes.order, part, whole)
  byte_order.loads_back(homes.order, part.extract(homes.order, whole), part.size)
}

pub proof fn joins_first(
  homes: Homes,
  fetching: [Instruction],
  to: Variable,
  offset: Offset,
  part: Part,
  holder: Holder,
  value: Variable,
) {
  spec shift = part.shift(homes.order)
  spec code = if value == to {
    fetching
  } else {
    fetching + [Instruction.move(to, :variable(value))]
  }

  require homes.handles(:load(to, :local(offset), part.width)),
    shift + 8 * part.size == 8 * part.width
  require homes.holds(holder, :local(offset), part.offset, part.offset + part.size)
  require homes.fetches(fetching, value, holder, part), fetching.is_empty() or value == to

  claim homes.joins(code, to, offset, part.width, shift)

  prove fetching.is_empty() == (value != to)
  prove every before: State, after: State {
    if homes.matches(before, after) and before.can_access(:local(offset), part.width) {
      homes.leads_to(
        before.set(
          to,
          high_bits(homes.order.value_of(before.read(offset, part.width), part.width), shift),
        ),
        after,
        code,
      )
    }
  } by {
    whole = homes.order.value_of(before.read(offset, part.width), part.width)
    get_bits(homes, before, after, holder, offset, part)
    byte_order.joining_adds_bits(homes.order, part, whole)
    prove after.run(code) == after.set(to, high_bits(whole, shift))
    set_both(homes, before, after, to, high_bits(whole, shift))
  }
}

pub proof fn joins_next(
  homes: Homes,
  earlier: [Instruction],
  fetching: [Instruction],
  to: Variable,
  offset: Offset,
  part: Part,
  holder: Holder,
  value: Variable,
) {
  spec shift = part.shift(homes.order)
  spec merge = Instruction.compute(to, :variable(to), :bit_or, :variable(value))

  require homes.handles(:load(to, :local(offset), part.width)),
    homes.joins(earlier, to, offset, part.width, shift + 8 * part.size)
  require homes.holds(holder, :local(offset), part.offset, part.offset + part.size)
  require homes.fetches(fetching, value, holder, part), fetching.is_empty() or homes.is_spare(value)

  claim homes.joins(earlier + fetching + [merge], to, offset, part.width, shift)

  prove every before: State, after: State {
    if homes.matches(before, after) and before.can_access(:local(offset), part.width) {
      homes.leads_to(
        before.set(
          to,
          high_bits(homes.order.value_of(before.read(offset, part.width), part.width), shift),
        ),
        after,
        earlier + fetching + [merge],
      )
    }
  } by {
    whole = homes.order.value_of(before.read(offset, part.width), part.width)
    (high, bits) =
      (high_bits(whole, shift + 8 * part.size), part.extract(homes.order, whole) <<% shift)
    so_far = before.set(to, high)
    run_in_turn(after, earlier, fetching)
    run_in_turn(after, earlier + fetching, [merge])
    if after.run(earlier) is some(middle) {
      get_bits(homes, so_far, middle, holder, offset, part)
      fetched = if fetching.is_empty() { middle } else { middle.set(value, bits) }
      if not fetching.is_empty() { set_spare(homes, so_far, middle, value, bits) }
      prove middle.run(fetching) == fetched and fetched.variable(value) == bits
      prove so_far.variable(to) == high
      prove fetched.variable(to) == high
      byte_order.joining_adds_bits(homes.order, part, whole)
      set_both(homes, so_far, fetched, to, high_bits(whole, shift))
      meaning.set_twice(before, to, high, high_bits(whole, shift))
    }
  }
}

pub proof fn joins_all(
  homes: Homes,
  code: [Instruction],
  to: Variable,
  offset: Offset,
  width: Width,
) {
  require homes.joins(code, to, offset, width, 0)
  claim homes.replaces(code, :load(to, :local(offset), width))
}
