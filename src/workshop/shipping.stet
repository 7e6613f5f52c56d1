// The workshop's side of shipping: a machine's parts leave, and later its fate is counted.
part of workshop

fn release_all(edit stock: Stock, parts: [(Serial, Name)]) -> List<ShippedPart> {
  proved require every part in parts { stock.condition(part.0) is not none }
  proved require every j in 0..parts.size {
    every i in 0..j { parts[i].0 != parts[j].0 }
  }

  claim result.size == parts.size and every at, part in result { part.serial == parts[at].0 }
  claim every part in result { (old stock).condition(part.serial) == part.condition }
  claim every serial: Serial {
    stock.condition(serial)
      == if parts.any(part => part.0 == serial) { none } else { (old stock).condition(serial) }
  }

  claim stock.knows_as_much_as(old stock)

  var released = List<ShippedPart>()
  for done, (serial, name) in parts {
    invariant every other: Serial {
      stock.condition(other)
        == if parts[..done].any(part => part.0 == other) {
          none
        } else {
          (old stock).condition(other)
        }
    }

    released.push(ShippedPart { serial, name, condition: stock.release(serial) })
  }

  released
}

// Makes a shipped machine's fate known, and counts it.
pub fn Workshop.settle(edit self, edit shipment: Shipment) {
  claim shipment.goes_on_from(old shipment)

  shipment.settle()
  @tally.add_fate(shipment)
}
