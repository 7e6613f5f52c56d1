// A tiny version of the game, with three machines of one model, and a test that a workshop matches
// it. Unlike plain_game.tests, it's small enough for every move to be generated and shrunk.
// `ToyGame` calls nothing of the program's.
import ../evidence { Condition, Load }
import ../job { Job }
import ../model { Design, Model, PartDesign }
import ../samples { bin, fit, noon, probe, remove, run, ship, swap, tear_down }
import ../workshop { Finished, Workshop, max_queued }

// The lid is over a tray that's over a cell. The bell covers the cell and also needs it.
fn toy_model() -> Model {
  parts: List<PartDesign> = [
    PartDesign { name: "cell", under: ["tray", "bell"] },
    PartDesign { name: "tray", is_cover: true, under: ["lid"] },
    PartDesign { name: "bell", needs: ["cell"], symptom: "Silent." },
    PartDesign { name: "lid", is_cover: true },
  ]

  Model(Design { name: "toy", parts })
}

const toy_covers: List<List<Int>> = [[1, 2, 3], [3], [], []]

type ToyPart = Int where 1 <= it <= 12
type Layers = Int where 0 <= it <= 3
type ToyTag = Int where 1 <= it <= 3

type Move =
  | run(ToyTag, Load)
  | probe(ToyPart, Load)
  | remove(ToyPart)
  | fit(ToyPart, ToyTag)
  | swap(ToyPart, ToyTag)  // with the part of the same kind that came in that machine
  | tear_down(ToyTag)
  | bin(ToyPart)
  | ship(ToyTag)

type Place = inside(Int) | shelf | gone

type ToyGame { places: List<Place>, conditions: List<Condition>, rack: List<Int> }

fn kind(serial: Int) -> Int { (serial - 1) % 4 }
fn twin(serial: Int, tag: Int) -> Int { (tag - 1) * 4 + kind(serial) + 1 }

fn ToyGame.find(self, tag: Int, wanted: Int) -> Int? {
  [1, 5, 9].map(first => first + wanted).first_where(serial => @places[serial] == :inside(tag))
}

fn ToyGame.can_reach(self, serial: Int, place: Place) -> Bool {
  match place {
    :inside(tag) => toy_covers[kind(serial)].all(cover => @find(tag, cover) is none)
    :shelf => true
    :gone => false
  }
}

fn ToyGame.passes(self, parts: [Int], load: Load) -> Bool {
  parts.all(
    serial => @conditions[serial] is :sound or (@conditions[serial], load) == (:worn, :quick)
  )
}

// Returns none if the move isn't allowed, and otherwise whether all that it tested or shipped was
// good.
fn ToyGame.make(edit self, move: Move) -> Bool? {
  match move {
    :run(tag, load) => return @passes([try @find(tag, 0), try @find(tag, 2)], load)
    :probe(serial, load) => {
      if not @can_reach(serial, @places[serial]) { return none }
      if @places[serial] is :inside(tag) and kind(serial) == 2 {
        return @passes([serial, try @find(tag, 0)], load)
      }

      return @passes([serial], load)
    }
    :remove(serial) => {
      if @places[serial] is :shelf or not @can_reach(serial, @places[serial]) { return none }
      @places[serial] = :shelf
    }
    :fit(serial, tag) => {
      has_room = @rack.has(tag) and @find(tag, kind(serial)) is none
      if @places[serial] is not :shelf or not has_room or not @can_reach(serial, :inside(tag)) {
        return none
      }

      @places[serial] = :inside(tag)
    }
    :swap(serial, tag) => {
      both = [serial, twin(serial, tag)]
      if @places[both[0]] == @places[both[1]] { return none }
      if not both.all(each => @can_reach(each, @places[each])) { return none }
      @places.swap(both[0], both[1])
    }
    :tear_down(tag) => {
      _ = @rack.remove(try @rack.find(tag))
      for edit place in @places {
        if place == :inside(tag) { place = :shelf }
      }
    }
    :bin(serial) => if @places[serial] is :shelf { @places[serial] = :gone } else { return none }
    :ship(tag) => {
      parts = [try @find(tag, 0), try @find(tag, 1), try @find(tag, 2), try @find(tag, 3)]
      @rack.retain(other => other != tag)
      for serial in parts { @places[serial] = :gone }
      return parts.all(serial => @conditions[serial] is :sound)
    }
  }

  true
}

fn Move.job(self) -> Job {
  match self {
    :run(tag, load) => run(tag, load)
    :probe(serial, load) => probe(serial, load)
    :remove(serial) => remove(serial)
    :fit(serial, tag) => fit(serial, tag)
    :swap(serial, tag) => swap(serial, twin(serial, tag))
    :tear_down(tag) => tear_down(tag)
    :bin(serial) => bin(serial)
    :ship(tag) => ship(tag)
  }
}

fn Finished.was_good(take self) -> Bool {
  if edit @shipment is some(shipment) {
    shipment.settle()
    return shipment.report().status is :held_up
  }

  @entry.reading?.passed != false and @entry.symptoms?.is_empty() != false
}

fn Workshop.expect_like(self, toy: ToyGame) {
  for serial in 1..=12 {
    part = @layout.parts.get(serial) else {
      expect toy.places[serial] == :gone
      continue
    }

    expect toy.places[serial] == if part.machine is some(tag) { :inside(tag) } else { :shelf }
    real = toy.conditions[serial]
    expect real is :sound
      or @suspects(part.machine).any(each => each.serial == serial and each.could_be.has(real))
  }
}

// All of the moves are queued before any is done, and the ones that aren't allowed are refused.
test "a workshop matches the toy game" (
  working: [(Condition, Condition); 3],
  opened: [Layers; 3],
  moves: List<Move>,
  more: [Move; 40],
) {
  var workshop = Workshop()
  var toy = ToyGame { places: [:gone], conditions: [:sound], rack: [1, 2, 3] }
  for (cell, bell) in working {
    conditions = [cell, :sound, bell, :sound]
    tag = workshop.receive(toy_model(), conditions)
    toy.places.grow_by(4, :inside(tag))
    toy.conditions.extend(conditions)
  }

  // Random moves would seldom dig down to a cell, so some of the layers over it come off first.
  var script = List<Move>()
  for at, layers in opened {
    for serial in [4, 2, 3].first_items(layers) { script.push(:remove(twin(serial, at + 1))) }
  }

  script.extend(moves.first_items(max_queued - script.size - more.size))
  script.extend(more)

  var expected = List<(Bool, ToyGame)>()
  for move in script {
    is_booked = {
      workshop.book([move.job()], noon, 1h, job_count: expected.size)
      true
    } catch _ {
      false
    }

    outcome = toy.make(move)
    expect is_booked == (outcome is not none)
    if outcome is some(is_good) { expected.push((is_good, toy)) }
  }

  for (is_good, then) in expected {
    expect workshop.finish_job(noon + 10_000h, 1h)?.was_good() == is_good
    workshop.expect_like(then)
  }

  expect workshop.queue.bookings == []
}
