// Why routing finds the switches for any order.
//
// At one level, each place has a "partner" that it shares a switch with, and a "mate" whose source
// shares a switch with its own. Of each two partners, and of each two mates, just one has to get
// its byte through the low half. `is_low` marks the places that have been chosen for that.
part of network

// The bits of a level's two stages, and of all the stages within some levels.
spec fn bits_of(level: Level) -> u8 { bit_before(level) | bit_after(level) }

spec fn bits_within(levels: Int) -> u8 {
  match levels {
    0 => 0
    1 => 0x11
    2 => 0x33
    3 => 0x77
    else => 0xff
  }
}

spec fn are_clear(switches: Controls, bits: u8) -> Bool {
  every pair in 0..max_size { setting(switches, pair) & bits == 0 }
}

spec fn differ_only_in(one: Controls, other: Controls, bits: u8) -> Bool {
  every pair in 0..max_size { setting(one, pair) & ~bits == setting(other, pair) & ~bits }
}

spec fn has_level(size: Int, high: Int) -> Bool {
  size is 128 | 256 | 512 | 1024 and high is 64 | 128 | 256 | 512 and high < size
}

// Whether this is an order that moves no byte further than this many levels can.
spec fn is_routable(wanted: [u16], levels: Int) -> Bool {
  require 0 <= levels <= 4

  wanted.all_distinct(source => source) and every place, source in wanted {
    source < wanted.size and Int(source) >> (6 + levels) == place >> (6 + levels)
  }
}

// Whether a level's stages give what's wanted, if the stages between them give `inner`.
spec fn is_split(wanted: [u16], inner: [u16], switches: Controls, level: Level) -> Bool {
  opaque
  high = vector_size << level
  every place, source in wanted {
    inner.get(across(switches, place, high, bit_after(level))) is some(from)
      and across(switches, from, high, bit_before(level)) == source
  }
}

proof fn level_is_routed(
  wanted: [u16],
  inner: [u16],
  level: Level,
  shuffles: Controls,
  outer: Controls,
  switches: Controls,
) {
  require is_split(wanted, inner, outer, level), differ_only_in(switches, outer, bits_within(level))
  require wanted.size <= max_size, every source in inner { source < max_size }
  require every place, source in inner { source_within(shuffles, switches, level, place) == source }
  claim every place, source in wanted {
    source_within(shuffles, switches, level + 1, place) == source
  }

  high = vector_size << level
  prove every at in 0..max_size {
    across(switches, at, high, bit_before(level)) == across(outer, at, high, bit_before(level))
      and across(switches, at, high, bit_after(level)) == across(outer, at, high, bit_after(level))
  } by {
    stage_is_kept(outer, switches, level, at)
  }
}

proof fn stage_is_kept(outer: Controls, switches: Controls, level: Level, at: Int) {
  spec high = vector_size << level

  require differ_only_in(switches, outer, bits_within(level)), 0 <= at < max_size

  claim across(switches, at, high, bit_before(level)) == across(outer, at, high, bit_before(level))
  claim across(switches, at, high, bit_after(level)) == across(outer, at, high, bit_after(level))

  (one, other) = (setting(switches, pair_of(at, high)), setting(outer, pair_of(at, high)))
  prove one & ~bits_within(level) == other & ~bits_within(level)
}

spec fn is_high(at: Int, high: Int) -> Bool {
  opaque
  at & high != 0
}

spec fn partner(at: Int, high: Int) -> Int {
  opaque
  at ^ high
}

spec fn lower(at: Int, high: Int) -> Int {
  if is_high(at, high) { partner(at, high) } else { at }
}

spec fn higher(at: Int, high: Int) -> Int {
  if is_high(at, high) { at } else { partner(at, high) }
}

proof fn bits_mean(at: Int, high: Int, size: Int) {
  require has_level(size, high), 0 <= at < size
  claim at ^ high == partner(at, high), 0 <= partner(at, high) < size
  claim at & ~high == lower(at, high), at | high == higher(at, high)
  claim partner(partner(at, high), high) == at,
    is_high(partner(at, high), high) != is_high(at, high)
  claim 0 <= pair_of(at, high) < size / 2, pair_of(partner(at, high), high) == pair_of(at, high)
}

proof fn pairs_differ(one: Int, other: Int, high: Int) {
  require high is 64 | 128 | 256 | 512, 0 <= one < max_size, 0 <= other < max_size
  claim (pair_of(one, high) == pair_of(other, high))
    == (one == other or one == partner(other, high))
}

spec fn is_sent_low(before: Controls, after: Controls, at: Int, high: Int, stage: u8) -> Bool {
  every pair in 0..max_size {
    setting(after, pair)
      == if pair == pair_of(at, high) and is_high(at, high) {
        setting(before, pair) | stage
      } else {
        setting(before, pair)
      }
  }
}

// What `split` works from.
spec data Plan { wanted: List<u16>, place_of: List<u16>, level: Level }

spec fn Plan.high(self) -> Int { vector_size << @level }
spec fn Plan.partner(self, at: Int) -> Int { partner(at, @high()) }
spec fn Plan.source(self, place: Int) -> Int { @wanted.get(place) else 0 }
spec fn Plan.place(self, source: Int) -> Int { @place_of.get(source) else 0 }
spec fn Plan.mate(self, place: Int) -> Int { @place(@partner(@source(place))) }
spec fn Plan.has(self, at: Int) -> Bool { 0 <= at < @wanted.size }

spec fn Plan.is_valid(self) -> Bool {
  opaque
  has_level(@wanted.size, @high())
    and @place_of.size == @wanted.size
    and every at in 0..@wanted.size {
      @has(@source(at))
        and @has(@place(at))
        and @place(@source(at)) == at
        and @source(@place(at)) == at
    }
}

// What the proofs need to know of one place.
proof fn plan_has(plan: Plan, at: Int) {
  require plan.is_valid(), plan.has(at)
  claim has_level(plan.wanted.size, plan.high()), plan.place_of.size == plan.wanted.size
  claim plan.has(plan.source(at)), plan.place(plan.source(at)) == at
  claim plan.has(plan.place(at)), plan.source(plan.place(at)) == at
  claim plan.has(plan.partner(at)), plan.partner(plan.partner(at)) == at
  claim is_high(plan.partner(at), plan.high()) != is_high(at, plan.high())
  claim plan.has(plan.mate(at)), plan.mate(plan.mate(at)) == at, plan.mate(at) != at

  bits_mean(at, plan.high(), plan.wanted.size)
  bits_mean(plan.source(at), plan.high(), plan.wanted.size)
}

spec fn has(marks: [Bool], at: Int) -> Bool { marks.get(at) else false }

// Every choice so far has had the choices that it forces.
spec fn Plan.is_closed(self, is_low: [Bool]) -> Bool {
  opaque
  is_low.size == @wanted.size and every at in 0..@wanted.size {
    if has(is_low, at) {
      not has(is_low, @partner(at))
        and has(is_low, @partner(@mate(at)))
        and has(is_low, @mate(@partner(at)))
    }
  }
}

// The same, apart from the ends of a chain that began at `start` and has to choose `place` next.
spec fn Plan.is_chain(self, is_low: [Bool], start: Int, place: Int) -> Bool {
  opaque
  is_low.size == @wanted.size
    and not has(is_low, place)
    and not has(is_low, @partner(place))
    and (place == start or (has(is_low, start) and has(is_low, @mate(@partner(place)))))
    and every at in 0..@wanted.size {
      if has(is_low, at) {
        not has(is_low, @partner(at))
          and (has(is_low, @partner(@mate(at))) or @partner(@mate(at)) == place)
          and (has(is_low, @mate(@partner(at))) or at == start)
      }
    }
}

spec fn Plan.is_recorded(self, is_low: [Bool], is_routed: [Bool]) -> Bool {
  opaque
  is_routed.size == @wanted.size and every at in 0..@wanted.size {
    has(is_routed, lower(at, @high())) == (has(is_low, at) or has(is_low, @partner(at)))
  }
}

spec fn Plan.is_inner(self, is_low: [Bool], inner: [u16]) -> Bool {
  opaque
  inner.size == @wanted.size and every at in 0..@wanted.size {
    if has(is_low, at) {
      Int(inner.get(lower(at, @high())) else 0) == lower(@source(at), @high())
        and Int(inner.get(higher(@mate(at), @high())) else 0) == higher(@source(at), @high())
    }
  }
}

spec fn Plan.is_switched(self, is_low: [Bool], switches: Controls) -> Bool {
  opaque
  every at in 0..@wanted.size {
    pair = pair_of(at, @high())
    is_traded(switches, pair, bit_after(@level)) == has(is_low, higher(at, @high()))
      and is_traded(switches, pair, bit_before(@level)) == has(is_low, @place(higher(at, @high())))
  }
}

proof fn plan_starts(
  plan: Plan,
  is_low: [Bool],
  is_routed: [Bool],
  inner: [u16],
  switches: Controls,
) {
  spec size = plan.wanted.size

  require has_level(size, plan.high()), is_routable(plan.wanted, plan.level + 1)
  require plan.place_of.size == size,
    every at, source in plan.wanted { plan.place_of[source] == at }
  require is_low.size == size, is_routed.size == size, inner.size == size
  require not is_low.has(true), not is_routed.has(true), are_clear(switches, bits_of(plan.level))

  claim plan.is_valid(), plan.is_closed(is_low), plan.is_recorded(is_low, is_routed)
  claim plan.is_inner(is_low, inner), plan.is_switched(is_low, switches)

  pigeonhole_in_range(plan.wanted, source => source, 0, size)
}

proof fn chain_starts(plan: Plan, is_low: [Bool], is_routed: [Bool], start: Int) {
  require plan.is_valid(),
    plan.has(start),
    plan.is_closed(is_low),
    plan.is_recorded(is_low, is_routed)
  claim is_routed.size == plan.wanted.size
  claim has(is_routed, start & ~plan.high()) or plan.is_chain(is_low, start, start)

  bits_mean(start, plan.high(), plan.wanted.size)
}

// The chain can't run into a place that has been chosen, other than its own start.
proof fn chain_grows(
  plan: Plan,
  is_low: [Bool],
  before: [Bool],
  is_routed: [Bool],
  start: Int,
  place: Int,
) {
  spec next = plan.partner(plan.mate(place))

  require plan.is_valid(), plan.has(start), plan.has(place), is_low.size == plan.wanted.size
  require plan.is_chain(is_low, start, place), plan.is_recorded(is_low, before)
  require 0 <= lower(place, plan.high()) < before.size,
    is_routed == before.with_item_at(lower(place, plan.high()), true)

  claim plan.has(next), plan.is_recorded(is_low.with_item_at(place, true), is_routed)
  claim if has(is_routed, lower(next, plan.high())) {
    plan.is_closed(is_low.with_item_at(place, true))
  } else {
    plan.is_chain(is_low.with_item_at(place, true), start, next)
  }

  after = is_low.with_item_at(place, true)
  plan_has(plan, place)
  plan_has(plan, plan.mate(place))
  prove every at in 0..plan.wanted.size {
    has(is_routed, lower(at, plan.high())) == (has(after, at) or has(after, plan.partner(at)))
  } by {
    plan_has(plan, at)
  }

  prove every at in 0..plan.wanted.size {
    if has(after, at) {
      not has(after, plan.partner(at))
        and (has(after, plan.partner(plan.mate(at))) or plan.partner(plan.mate(at)) == next)
        and (has(after, plan.mate(plan.partner(at))) or at == start)
    }
  } by {
    plan_has(plan, at)
  }
}

proof fn inner_grows(
  plan: Plan,
  is_low: [Bool],
  before: [u16],
  inner: [u16],
  start: Int,
  place: Int,
) {
  spec high = plan.high()
  spec (low_place, high_place) = (lower(place, high), higher(plan.mate(place), high))

  require plan.is_valid(), plan.has(place), is_low.size == plan.wanted.size
  require plan.is_chain(is_low, start, place), plan.is_inner(is_low, before)
  require inner.size == before.size,
    every at, source in inner {
      source
        == if at == high_place {
          higher(plan.source(place), high)
        } else if at == low_place {
          lower(plan.source(place), high)
        } else {
          Int(before[at])
        }
    }

  claim plan.is_inner(is_low.with_item_at(place, true), inner)

  after = is_low.with_item_at(place, true)
  plan_has(plan, place)
  plan_has(plan, plan.mate(place))
  unfold plan.is_chain(is_low, start, place)
  prove every at in 0..plan.wanted.size {
    if has(after, at) {
      Int(inner.get(lower(at, high)) else 0) == lower(plan.source(at), high)
        and Int(inner.get(higher(plan.mate(at), high)) else 0) == higher(plan.source(at), high)
    }
  } by {
    plan_has(plan, at)
    plan_has(plan, plan.mate(at))
  }
}

proof fn switches_grow(
  plan: Plan,
  is_low: [Bool],
  first: Controls,
  before: Controls,
  between: Controls,
  switches: Controls,
  place: Int,
) {
  spec high = plan.high()

  require plan.is_valid(), plan.has(place), is_low.size == plan.wanted.size
  require plan.is_switched(is_low, before), differ_only_in(before, first, bits_of(plan.level))
  require is_sent_low(before, between, plan.source(place), high, bit_before(plan.level))
  require is_sent_low(between, switches, place, high, bit_after(plan.level))

  claim plan.is_switched(is_low.with_item_at(place, true), switches)
  claim differ_only_in(switches, first, bits_of(plan.level))

  (after, source) = (is_low.with_item_at(place, true), plan.source(place))
  (early, late) = (bit_before(plan.level), bit_after(plan.level))
  plan_has(plan, place)
  prove every pair in 0..max_size {
    is_traded(switches, pair, late)
        == (is_traded(before, pair, late)
          or (pair == pair_of(place, high) and is_high(place, high)))
      and is_traded(switches, pair, early)
        == (is_traded(before, pair, early)
          or (pair == pair_of(source, high) and is_high(source, high)))
      and setting(switches, pair) & ~bits_of(plan.level)
        == setting(before, pair) & ~bits_of(plan.level)
  } by {
    stages_are_apart(setting(before, pair), plan.level)
  }

  prove every at in 0..plan.wanted.size {
    is_traded(switches, pair_of(at, high), late) == has(after, higher(at, high))
      and is_traded(switches, pair_of(at, high), early) == has(after, plan.place(higher(at, high)))
  } by {
    bits_mean(at, high, plan.wanted.size)
    pairs_differ(at, place, high)
    pairs_differ(at, source, high)
  }
}

proof fn stages_are_apart(bits: u8, level: Level) {
  spec (early, late, rest) = (bit_before(level), bit_after(level), ~bits_of(level))

  claim (bits | early) & early != 0,
    (bits | early) & late == bits & late,
    (bits | early) & rest == bits & rest
  claim (bits | late) & late != 0,
    (bits | late) & early == bits & early,
    (bits | late) & rest == bits & rest
  claim (bits | early | late) & late != 0,
    (bits | early | late) & early != 0,
    (bits | early | late) & rest == bits & rest
}

proof fn plan_ends(
  plan: Plan,
  is_low: [Bool],
  is_routed: [Bool],
  inner: [u16],
  switches: Controls,
) {
  spec high = plan.high()

  require plan.is_valid(), is_routable(plan.wanted, plan.level + 1)
  require plan.is_closed(is_low), plan.is_recorded(is_low, is_routed)
  require plan.is_inner(is_low, inner), plan.is_switched(is_low, switches)
  require every at in 0..plan.wanted.size { has(is_routed, at & ~high) }

  claim inner.size == plan.wanted.size, is_routable(inner, plan.level)
  claim is_split(plan.wanted, inner, switches, plan.level)

  prove every at in 0..plan.wanted.size { has(is_low, at) or has(is_low, plan.partner(at)) } by {
    bits_mean(at, high, plan.wanted.size)
  }

  (early, late) = (bit_before(plan.level), bit_after(plan.level))
  prove every at in 0..plan.wanted.size {
    plan.has(across(switches, at, high, late))
      and across(switches, inner[across(switches, at, high, late)], high, early) == plan.source(at)
  } by {
    place_is_routed(plan, is_low, inner, switches, at)
  }

  prove every at in 0..plan.wanted.size {
    across(switches, across(switches, at, high, late), high, late) == at
      and inner[at] < inner.size
      and Int(inner[at]) >> (6 + plan.level) == at >> (6 + plan.level)
  } by {
    plan_has(plan, at)
    place_is_routed(plan, is_low, inner, switches, across(switches, at, high, late))
  }

  prove every at in 0..inner.size {
    plan.has(across(switches, at, high, late))
      and across(switches, inner[at], high, early) == plan.source(across(switches, at, high, late))
  }
}

proof fn across_and_back(switches: Controls, at: Int, high: Int, stage: u8, size: Int) {
  spec moved = across(switches, at, high, stage)

  require has_level(size, high), 0 <= at < size

  claim moved == if is_traded(switches, pair_of(at, high), stage) { partner(at, high) } else { at }
  claim 0 <= moved < size, across(switches, moved, high, stage) == at

  bits_mean(at, high, size)
}

proof fn place_is_routed(plan: Plan, is_low: [Bool], inner: [u16], switches: Controls, place: Int) {
  spec high = plan.high()
  spec at = across(switches, place, high, bit_after(plan.level))

  require plan.is_valid(), plan.has(place), is_routable(plan.wanted, plan.level + 1)
  require plan.is_closed(is_low), plan.is_inner(is_low, inner), plan.is_switched(is_low, switches)
  require every other in 0..plan.wanted.size {
    has(is_low, other) or has(is_low, plan.partner(other))
  }

  claim 0 <= at < inner.size, inner.size == plan.wanted.size, inner[at] < inner.size
  claim across(switches, inner[at], high, bit_before(plan.level)) == plan.source(place)
  claim Int(inner[at]) >> (6 + plan.level) == at >> (6 + plan.level)

  source = plan.source(place)
  plan_has(plan, place)
  plan_has(plan, source)
  plan_has(plan, plan.mate(place))
  prove has(is_low, plan.mate(place)) != has(is_low, place)
    and has(is_low, plan.partner(place)) != has(is_low, place)

  across_and_back(switches, place, high, bit_after(plan.level), plan.wanted.size)
  across_and_back(switches, source, high, bit_before(plan.level), plan.wanted.size)
  from = across(switches, source, high, bit_before(plan.level))
  prove if has(is_low, place) {
    at == lower(place, high) and from == lower(source, high)
  } else {
    at == higher(place, high) and from == higher(source, high)
  } by {
    unfold plan.is_switched(is_low, switches)
  }

  prove inner.size == plan.wanted.size and inner[at] == from

  halves_agree(place, source, plan.level)
}

proof fn halves_agree(one: Int, other: Int, level: Level) {
  spec high = vector_size << level

  require 0 <= one < max_size, 0 <= other < max_size, one >> (7 + level) == other >> (7 + level)

  claim lower(one, high) >> (6 + level) == lower(other, high) >> (6 + level)
  claim higher(one, high) >> (6 + level) == higher(other, high) >> (6 + level)
}
