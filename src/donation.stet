// What's wrong with a machine when it's donated.
import ./evidence { Condition }
import ./model { Model }

// Returns a condition for each slot. One working part is always dead. About one machine in three
// also has a worn part, and one in seven has a second dead one, or fewer if the model is tiny.
pub fn draw_conditions(model: Model) -> List<Condition> {
  claim result.size == model.slots.size
  claim every at, slot in model.slots {
    if slot.is_cover { result[at] is :sound }
  }

  claim if model.slots.any(slot => not slot.is_cover) { result.has(:dead) }

  working = model.slots.count(slot => not slot.is_cover)
  chosen = Random.below(working)
  var conditions = List<Condition>(), passed = 0
  for at, slot in model.slots {
    invariant conditions.size == at and passed == model.slots[..at].count(each => not each.is_cover)
    invariant passed <= chosen or conditions.has(:dead)

    if slot.is_cover {
      conditions.push(:sound)
    } else {
      conditions.push(if passed == chosen { :dead } else { by_luck(Random.below(6 * working)) })
      passed += 1
    }
  }

  conditions
}

table by_luck(roll: Int) -> Condition {
  0     => :dead
  1..=3 => :worn
  else  => :sound
}
