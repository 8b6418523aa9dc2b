import ./plan { Plan, Written }

fn of_winds(forces: [Force]) -> Breakdown {
  made = Plan.new(json.decode<Written>(`
    {"exclusive": [["left", "right", "calm"]],
     "combinations": [{"name": "Storm", "loads": [
       {"load": "left", "factor": 1.5, "optional": true},
       {"load": "weight", "factor": 0.9},
       {"load": "right", "factor": -1.5, "optional": true},
       {"load": "calm", "factor": 0, "optional": true}]}]}
    `))
  of(made.combinations[0], made.loads, forces, :high)
}

test "a rival that ties is excluded, and one that adds nothing doesn't worsen" {
  shown = of_winds([10, -100, -10, 7])
  expect shown.contributions == [
    Part { load: "left", force: 10, factor: 1.5, reversed: false, amount: 15 },
    Part { load: "weight", force: -100, factor: 0.9, reversed: false, amount: -90 },
  ]

  expect shown.left_out == [
    LeftOut { load: "right", reason: :excluded_by_another },
    LeftOut { load: "calm", reason: :does_not_worsen },
  ]
}

test "a load is reversed only if it acts against the sign of its written factor" {
  load = WrittenLoad { load: "wind", factor: -1.5, reversible: true }
  made = Plan.new(Written { combinations: [WrittenCombination { name: "A", loads: [load] }] })
  expect of(made.combinations[0], made.loads, [10], :high).contributions
    == [Part { load: "wind", force: 10, factor: 1.5, reversed: true, amount: 15 }]
  expect of(made.combinations[0], made.loads, [10], :low).contributions
    == [Part { load: "wind", force: 10, factor: -1.5, reversed: false, amount: -15 }]
}
