// Taking in a donated machine, and what's known of it before any bench time.
part of workshop

// Takes in a machine whose parts are in these conditions, in the order of its slots.
pub fn Workshop.receive(edit self, model: Model, conditions: [Condition]) -> Tag {
  require conditions.size == model.slots.size
  claim if succeeds {
    @layout.machines.get(result) == model and every serial, part in @layout.parts {
      if part.machine == result { @stock.condition(serial) == conditions.get(part.slot) }
    }
  }

  // It comes with the true symptoms of a quick run. Any other donation that would show the same
  // ones is still possible.
  claim if succeeds {
    @last_runs.get(result) is some(seen)
      and seen.load is :quick
      and would_look(@layout, result, @stock.truth(), seen)
  }

  claim if succeeds and could_be_donated(@layout, result, @stock.truth()) {
    every other: Conditions {
      @stock.evidence.allows(other)
        == ((old @stock).evidence.allows(other)
          and could_be_donated(@layout, result, other)
          and would_look(@layout, result, other, @last_runs[result]))
    }
  }

  // No other part is touched.
  claim every serial, part in old @layout.parts { @layout.parts.get(serial) == part }

  tag = @layout.receive(model)
  fitted = @layout.fitted(tag)
  for at, serial in fitted {
    invariant @stock.has_all_of(old @stock)
    invariant identical(@stock.evidence, old @stock.evidence)
    invariant every other, part in @layout.parts {
      if part.machine == tag {
        @stock.condition(other)
          == if _rest.has(part.slot) { none } else { conditions.get(part.slot) }
      }
    }

    invariant every other: Serial { @stock.condition(other) is none or @layout.parts.has(other) }

    @stock.add(serial, conditions[at])
  }

  prove every serial, part in @layout.parts {
    if part.machine != tag { (old @layout).parts.has(serial) }
  }

  prove every serial, _ in old @layout.parts { (old @stock).condition(serial) is not none }
  prove every serial, _ in old @layout.parts { @stock.condition(serial) is not none }
  prove every _, part in @layout.parts {
    if part.machine == tag { part.slot < conditions.size }
  }

  prove every serial, part in @layout.parts {
    if part.machine == tag { @stock.condition(serial) == conditions.get(part.slot) }
  }

  prove every serial, _ in @layout.parts { @stock.condition(serial) is not none }
  prove (old self).accounts_for(@stock)
  spec stocked = @stock

  serials = fitted.values()
  prove every serial in serials { @layout.parts.get(serial)?.machine == tag }
  covers = serials.filter(serial => model.slots[@layout.parts[serial].slot].is_cover)
  prove every serial, part in @layout.parts { serials.has(serial) == (part.machine == tag) }
  prove every other: Conditions {
    could_be_donated(@layout, tag, other)
      == (would_pass(other, :soak, covers) and not would_pass(other, :quick, serials))
  }

  signs = job.signs(@layout, tag) catch _ { panic("a machine arrives whole") }
  prove every sign in signs {
    every serial in sign.parts { @layout.parts.get(serial)?.machine == tag }
  }

  @last_runs[tag] = look_over(edit @stock, serials, covers, signs)
  prove identical(@stock.truth(), stocked.truth())
  proof symptoms_tell_all(@layout, tag, stocked, signs, @last_runs[tag])
  tag
}

// This much is known without any bench time: covers are sound, something in a donated machine is
// dead, and the donor has said how it behaves.
fn look_over(edit stock: Stock, parts: [Serial], covers: [Serial], signs: [Sign]) -> Seen {
  proved require every serial in parts { stock.condition(serial) is not none }
  proved require every serial in covers { stock.condition(serial) is not none }
  proved require every sign in signs {
    every serial in sign.parts { stock.condition(serial) is not none }
  }

  claim identical(stock.truth(), (old stock).truth())
  claim result.load is :quick and result.symptoms == symptoms_of(old stock, :quick, signs)
  claim every other: Conditions {
    stock.evidence.allows(other)
      == ((old stock).evidence.allows(other)
        and (old stock).agrees_with(other, :soak, [covers])
        and (old stock).agrees_with(other, :quick, [parts])
        and (old stock).agrees_with(other, :quick, signs.map(sign => sign.parts)))
  }

  _ = stock.passes(:soak, covers)
  _ = stock.passes(:quick, parts)
  watch(edit stock, :quick, signs)
}

// Whether a donation could be in these conditions: its covers are sound, and something is dead.
spec fn could_be_donated(layout: Layout, tag: Tag, conditions: Conditions) -> Bool {
  opaque

  (any serial, part in layout.parts {
    part.machine == tag and condition_in(conditions, serial) is :dead
  })
    and every serial, part in layout.parts {
      if part.machine == tag and layout.machines.get(tag)?.slots.get(part.slot)?.is_cover == true {
        condition_in(conditions, serial) is :sound
      }
    }
}
