import ./examples { address, exact, limit, town, verdict }
import ./fields { Stage }
import ./limits { Limit }

// A shipping label, which keeps each level of the address for as long as it's allowed to.
fn depot_label() -> Field {
  Field {
    name: "label",
    stages: [
      Stage { name: "full", limits: [limit(30)], reveals: [exact] },
      Stage { name: "depot", limits: [limit(365), limit(0, after: "erasure")], reveals: [town] },
    ],
    held_by: ["lawsuit"],
    paused_by: ["dispute"],
  }
}

test "a copy may last as long as its source, and be declared before it" {
  expect verdict([depot_label(), address()]) == "accepted"
}

test "a copy can't last a moment longer" {
  var field = depot_label()
  field.stages[0].limits[0].keep += 1us
  expect verdict([address(), field])
    == "label (full) can outlive address (exact), which ends 30 days after delivered"
}

test "a shorter limit isn't enough if its clock may start later or be restarted" {
  var field = depot_label()
  field.stages[0].limits = [
    each(limit(1, after: "complaint"), Limit { ..limit(1), restarted_by: ["complaint"] }),
  ]
  expect verdict([address(), field])
    == "label (full) can outlive address (exact), which ends 30 days after delivered"
}

test "a copy may be restarted by what restarts its source" {
  var source = address(), field = depot_label()
  source.stages[0].limits[0].restarted_by = ["complaint", "delivered"]
  field.stages[0].limits[0].restarted_by = ["complaint"]
  expect verdict([source, field]) == "accepted"

  field.stages[0].limits[0].keep *= 2
  expect verdict([source, field])
    == "label (full) can outlive address (exact), "
      + "which ends 30 days after delivered, restarted by complaint or delivered"
}

test "a limit that waits can't match a source's limit that doesn't" {
  var source = address(), field = depot_label()
  source.stages[0].limits[0].restarted_by = ["complaint"]
  field.stages[0].limits[0].waits = true
  expect verdict([source, field])
    == "label (full) can outlive address (exact), "
      + "which ends 30 days after delivered, restarted by complaint"

  source.stages[0].limits[0].waits = true
  expect verdict([source, each(field, depot_label())]) == "accepted"
}

test "a copy has to heed every limit that can end its source" {
  var field = depot_label()
  field.stages[1].limits = [limit(365)]
  expect verdict([address(), field])
    == "label (full) can outlive address (exact), which ends 0 days after erasure; "
      + "label (depot) can outlive address (town), which ends 0 days after erasure"
}

test "a copy can't be held or paused while its source ages" {
  expect verdict([Field { ..address(), held_by: [] }, depot_label()])
    == "the hold lawsuit keeps label, but not its source address"
  expect verdict([address(), Field { ..depot_label(), paused_by: ["lawsuit"] }])
    == "the hold lawsuit pauses label, but not its source address"
  expect verdict([address(), Field { ..depot_label(), held_by: ["dispute"], paused_by: [] }])
    == "accepted"
}

test "a copy can't have a longer grace than its source, unless no hold protects it" {
  source = Field { ..address(), grace: 48h }
  expect verdict([source, Field { ..depot_label(), grace: each(0s, 48h) }]) == "accepted"

  bare = Field { ..depot_label(), held_by: [], paused_by: [], grace: 48h + 1us }
  expect verdict([source, bare]) == "accepted"

  field = each(Field { ..bare, held_by: ["lawsuit"] }, Field { ..bare, paused_by: ["dispute"] })
  expect verdict([source, field]) == "label has a longer grace than its source address"
}

test "anything may be derived from detail that's kept for good" {
  var source = Field { ..address(), held_by: [], paused_by: [] }
  source.stages[1].limits = []
  field = Field { ..depot_label(), stages: [Stage { name: "depot", limits: [], reveals: [town] }] }
  expect verdict([source, Field { ..field, grace: each(0s, 48h) }]) == "accepted"
}

test "a copy of a copy is checked too" {
  scan = Stage {
    name: "image",
    limits: [limit(31), limit(0, after: "erasure")],
    reveals: [Source { field: "label", stage: "full" }],
  }

  expect verdict([address(), depot_label(), Field { name: "scan", stages: [scan], held_by: [] }])
    == "scan (image) can outlive label (full), which ends 30 days after delivered"
}

test "two fields that reveal each other have to end together" {
  var source = address()
  source.stages[0].reveals = [Source { field: "label", stage: "full" }]
  expect verdict([source, depot_label()]) == "accepted"

  source.stages[0].limits = [limit(1)]
  expect verdict([source, depot_label()])
    == "label (full) can outlive address (exact), which ends 1 day after delivered"
}

test "a source has to be in the policy" {
  var field = depot_label()
  field.stages[0].reveals = [
    Source { ..exact, field: "adress" },
    Source { ..exact, stage: "street" },
  ]
  expect verdict([address(), field])
    == "label reveals adress (exact), which isn't in the policy; "
      + "label reveals address (street), which isn't in the policy"
}
