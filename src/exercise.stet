// An exercise: some machines whose faults a lead technician chose, and the hours to spend on them.
import json { Json }
import server/store
import ./evidence { Condition }
import ./model { Model, Name }

pub data Fault { part: Name, condition: Condition }
pub data PlannedMachine { model: Name, faults: List<Fault> }

pub type Budget = Int where 1 <= it <= 1_000

pub type PlannedMachines = List<PlannedMachine>
  where 1 <= it.size <= 12, "must have 1 to 12 machines"

// An exercise as the lead technician describes it.
pub data Plan { name: Name, hours: Budget, lot: PlannedMachines }
pub Plan is Json

// The field is private, since a volunteer may know only the models.
pub type Lot { machines: List<PlannedMachine> }
pub Lot is store.Row

pub fn Lot.models(self) -> List<Name> { @machines.map(machine => machine.model) }

pub spec fn Lot.has_models_of(self, other: Lot) -> Bool {
  @machines.map(machine => machine.model) == other.machines.map(machine => machine.model)
}

pub fn Lot.with_faults(self) -> List<PlannedMachine> { @machines }

// Whether each part that's listed is as it's listed, and every other is sound.
pub spec fn PlannedMachine.describes(self, model: Model, conditions: [Condition]) -> Bool {
  conditions.size == model.slots.size and every at, slot in model.slots {
    conditions[at] == (@faults.first_where(fault => fault.part == slot.name)?.condition else :sound)
  }
}

// Whether this is `earlier` less its first machine of this model, which had these conditions.
pub spec fn Lot.has_given(self, earlier: Lot, model: Model, conditions: [Condition]) -> Bool {
  earlier.machines.find_where(machine => machine.model == model.name) is some(at)
    and earlier.machines[at].describes(model, conditions)
    and @machines == earlier.machines[..at] + earlier.machines[at + 1..]
}

// Removes the next machine of this model, and returns a condition for each of its slots.
pub fn Lot.take_next(edit self, model: Model) -> List<Condition>? {
  claim (result is not none) == (old self).models().has(model.name)
  claim if result is some(conditions) {
    @has_given(old self, model, conditions)
  } else {
    identical(self, old self)
  }

  planned = @machines.remove(try @machines.find_where(machine => machine.model == model.name))
  model.slots.map(
    slot => planned.faults.first_where(fault => fault.part == slot.name)?.condition else :sound
  )
}

pub type Exercise { pub readonly name: Name, pub readonly hours: Budget, pub readonly lot: Lot }
pub Exercise is store.Row

pub table BadFault | field: Literal | message: Literal {
  unknown_part     | "part"         | "isn't a part of that model"
  faulty_cover     | "part"         | "is a cover, which never fails"
  repeated_part    | "part"         | "is listed twice"
  not_a_fault      | "condition"    | "must be dead or worn"
}

// `machine` is a position in the lot, and `at` is one in that machine's faults.
pub type BadPlan =
  | unknown_model(machine: Size)
  | in_fault(machine: Size, at: Size, why: BadFault)
  | no_dead_part(machine: Size)

// `catalog` needs only the models that the plan names.
pub fn Exercise.new(plan: Plan, catalog: [Model]) -> Exercise {
  claim if succeeds {
    (result.name, result.hours) == (plan.name, plan.hours) and result.lot.machines == plan.lot
  }

  for machine, planned in plan.lot {
    model = catalog.first_where(each => each.name == planned.model)
      else fail BadPlan.unknown_model(machine)
    for at, fault in planned.faults {
      if fault.objection(model, earlier: planned.faults[..at]) is some(why) {
        fail BadPlan.in_fault(machine, at, why)
      }
    }

    if not planned.faults.any(fault => fault.condition is :dead) {
      fail BadPlan.no_dead_part(machine)
    }
  }

  Exercise { name: plan.name, hours: plan.hours, lot: Lot { machines: plan.lot } }
}

fn Fault.objection(self, model: Model, earlier: [Fault]) -> BadFault? {
  slot = model.slots.first_where(each => each.name == @part) else return :unknown_part
  if slot.is_cover { return :faulty_cover }
  if earlier.any(other => other.part == @part) { return :repeated_part }
  if @condition is :sound { return :not_a_fault }
  none
}
