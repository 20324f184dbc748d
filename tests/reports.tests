// What a run says that it did, whether or not it fails.
import ageout { Record, Reduction }
import ./shop { customer, day, shop }

data CannotMake { stage: Text }

// What a caller learns from a run. `failed` is the stage that its failure names.
data Learned { made: List<Reduction>, failed: Text? = none, next: Moment? = none }

// Runs a record with a `coarsen` that can't make the given stages.
fn run(edit record: Record<Text>, today: Int, bad: [Text]) -> Learned {
  plan = shop().age(edit record, day(today), (_, stage, _) => {
    if bad.any(name => name == stage) { fail CannotMake { stage } }
    "{stage}"
  }) catch CannotMake(e) {
    return Learned { made: [], failed: e.stage }
  }

  Learned { made: plan.reductions, next: plan.next }
}

fn removal(field: Str, from: Str) -> Reduction { Reduction { record: "a", field, from, to: none } }

test "a failed run reports what it removed, and the next try doesn't repeat it" {
  var record = customer([("address", 0), ("phone", 0)])
  expect run(edit record, 30, ["town"])
    == Learned { made: [removal("phone", "full")], failed: "town" }
  expect run(edit record, 31, ["town"]) == Learned { made: [], failed: "town" }
}

fn with_location() -> Record<Text> { customer([("address", 0), ("phone", 0), ("location", 0)]) }

test "it reports the stage that each field reached, and a stuck copy as a removal" {
  var record = with_location()
  expect run(edit record, 90, ["county", "region"]) == Learned {
    made: [
      Reduction { record: "a", field: "address", from: "exact", to: "town" },
      removal("phone", "full"),
      removal("location", "point"),
    ],
    failed: "county",
  }
}

test "a run that succeeds reports its plan" {
  var record = with_location()
  expect run(edit record, 90, []) == Learned {
    made: [
      Reduction { record: "a", field: "address", from: "exact", via: ["town"], to: "county" },
      removal("phone", "full"),
      Reduction { record: "a", field: "location", from: "point", to: "region" },
    ],
    next: day(365),
  }
}
