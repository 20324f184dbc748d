// What a run says that it did, whether or not it fails.
import ageout { InvalidRecord, Kept, Record, Reduction }
import /src/examples { day, event }
import ./shop { CannotMake, customer, make_stage, removal, shop }

// What a caller learns from a run. `failed` is the stage that its failure names.
data Learned { made: List<Reduction>, failed: Text? = none, next: Moment? = none }

// Runs a record with a `coarsen` that can't make the given stages.
fn learn_from_run(edit record: Record<Text>, today: Int, bad: [Text]) -> Learned {
  var made = List<Reduction>()
  plan = shop().age_and_report(edit record, day(today), (_, stage, _) => {
    make_stage(stage, bad)
  }, edit made) catch CannotMake(e) {
    return Learned { made, failed: e.stage }
  }

  expect made == plan.reductions
  Learned { made, next: plan.next }
}

test "a failed run reports what it removed, and the next try doesn't repeat it" {
  var record = customer([("address", 0), ("phone", 0)])
  expect learn_from_run(edit record, 30, ["town"])
    == Learned { made: [removal("phone", "full")], failed: "town" }
  expect learn_from_run(edit record, 31, ["town"]) == Learned { made: [], failed: "town" }
}

fn with_location() -> Record<Text> { customer([("address", 0), ("phone", 0), ("location", 0)]) }

test "it reports the stage that each field reached, and a stuck copy as a removal" {
  var record = with_location()
  expect learn_from_run(edit record, 90, ["county", "region"]) == Learned {
    made: [
      Reduction { record: "a", field: "address", from: "exact", to: "town" },
      removal("phone", "full"),
      removal("location", "point"),
    ],
    failed: "county",
  }
}

test "a run that succeeds reports its plan" {
  var record = with_location()
  expect learn_from_run(edit record, 90, []) == Learned {
    made: [
      Reduction { record: "a", field: "address", from: "exact", via: ["town"], to: "county" },
      removal("phone", "full"),
      Reduction { record: "a", field: "location", from: "point", to: "region" },
    ],
    next: day(365),
  }
}

test "one list can gather several runs, and a record that's refused adds nothing to it" {
  var record = customer([("phone", 0), ("label", 10)]), made = List<Reduction>()
  record.events.push(event("delivered", 10))
  _ = shop().age_and_report(edit record, day(30), (_, _, value) => value, edit made)

  var invalid = copy record
  invalid.fields[each("email", "phone")] = Kept { stage: "misspelled", value: "old" }
  expect shop()
    .age_and_report(edit invalid, day(40), (_, _, value) => value, edit made) fails InvalidRecord {
      ..,
    }

  _ = shop().age_and_report(edit record, day(40), (_, _, value) => value, edit made)
  expect made == [removal("phone", "full"), removal("label", "full")]
}
