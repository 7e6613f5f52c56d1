// What a machine shows when it's switched on, and what that tells of its parts.
part of workshop

// What was seen when a machine was switched on.
pub data Seen is Json { load: Load, symptoms: List<Symptom> }

fn watch(edit stock: Stock, load: Load, signs: [Sign]) -> Seen {
  proved require every sign in signs {
    every serial in sign.parts { stock.condition(serial) is not none }
  }

  claim identical(stock.truth(), (old stock).truth())
  claim result.load == load and result.symptoms == symptoms_of(old stock, load, signs)
  claim stock.has_learned(old stock, load, signs.map(sign => sign.parts))

  var symptoms = List<Symptom>()
  for done, sign in signs {
    invariant identical(stock.truth(), (old stock).truth())
    invariant symptoms == symptoms_of(old stock, load, signs[..done])
    invariant stock.has_learned(old stock, load, signs[..done].map(each => each.parts))

    if not stock.passes(load, sign.parts) { symptoms.push(sign.symptom) }
  }

  Seen { load, symptoms }
}

spec fn symptoms_of(stock: Stock, load: Load, signs: [Sign]) -> [Symptom] {
  signs.filter(sign => not would_pass(stock.truth(), load, sign.parts)).map(sign => sign.symptom)
}

// Whether a machine would show this symptom, if its parts were in these conditions.
spec fn would_show(
  layout: Layout,
  tag: Tag,
  conditions: Conditions,
  load: Load,
  symptom: Symptom,
) -> Bool {
  any serial, _ in layout.parts {
    layout.can_cause(serial, tag, symptom) and not condition_in(conditions, serial).withstands(load)
  }
}

// Whether it would show these symptoms and no others.
spec fn would_look(layout: Layout, tag: Tag, conditions: Conditions, seen: Seen) -> Bool {
  opaque

  every symptom: Symptom {
    seen.symptoms.has(symptom) == would_show(layout, tag, conditions, seen.load, symptom)
  }
}

// A run's list of symptoms tells as much as the results of all of its signs do.
proof fn symptoms_tell_all(layout: Layout, tag: Tag, stock: Stock, signs: [Sign], seen: Seen) {
  require are_signs_of(signs, layout, tag), seen.symptoms == symptoms_of(stock, seen.load, signs)

  claim would_look(layout, tag, stock.truth(), seen)
  claim every other: Conditions {
    would_look(layout, tag, other, seen)
      == stock.agrees_with(other, seen.load, signs.map(sign => sign.parts))
  }

  prove every other: Conditions {
    every sign in signs {
      would_show(layout, tag, other, seen.load, sign.symptom)
        == not would_pass(other, seen.load, sign.parts)
    }
  }

  prove every sign in signs {
    seen.symptoms.has(sign.symptom) == not would_pass(stock.truth(), seen.load, sign.parts)
  }

  prove every other: Conditions {
    every symptom: Symptom {
      if seen.symptoms.has(symptom) or would_show(layout, tag, other, seen.load, symptom) {
        any sign in signs { sign.symptom == symptom }
      }
    }
  }
}
