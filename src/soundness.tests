import error
import json

fn refused_field(combinations: Str, exclusive: Str) -> Text {
  text = "\{\"combinations\":[{combinations}],\"exclusive\":[{exclusive}]}"
  _ = check(json.decode<Written>(text)) catch error.Error(e) { return error.field_of(e) }
  "nothing"
}

const winds: Str = `{"name":"A","loads":[{"load":"left","factor":1,"optional":true},{"load":"right","factor":1,"optional":true}]}`

test "combinations that are ambiguous are refused" {
  expect refused_field(winds, `["left","right"]`) == "nothing"
  expect refused_field("", "") == "combinations"
  expect refused_field("{winds},{winds}", "") == "combinations[1].name"
  expect refused_field(`{"name":"A","loads":[]}`, "") == "combinations[0].loads"
  expect refused_field(winds.replace("right", "left"), "") == "combinations[0].loads[1]"
}

test "an exclusive group is refused if it's misspelled, alone or overlaps another" {
  expect refused_field(winds, `["left","rihgt"]`) == "exclusive[0][1]"
  expect refused_field(winds, `["left"]`) == "exclusive[0]"
  expect refused_field(winds, `["left","right"],["right","left"]`) == "exclusive[1][0]"
}

test "a load that's always applied can't share a combination with one that it excludes" {
  (left, right) = each((false, false), (false, true), (true, false))
  loads = "\{\"load\":\"left\",\"factor\":1,\"optional\":{left}},\{\"load\":\"right\",\"factor\":1,\"optional\":{right}}"
  expect refused_field("\{\"name\":\"A\",\"loads\":[{loads}]}", `["left","right"]`)
    == "combinations[0].loads[1]"
}

test "a load whose factor is negative can't have a minimum or lead" {
  (field, rest) =
    each(("min_factor", "-2"), ("min_factor", "0"), ("leading_factor", `1,"optional":true`))
  load = "\{\"load\":\"wind\",\"factor\":-1,\"{field}\":{rest}}"
  expect refused_field("\{\"name\":\"A\",\"loads\":[{load}]}", "")
    == "combinations[0].loads[0].{field}"
}

test "the first load that's at fault is named, and for its own fields before its place" {
  (left, right) = (`{"load":"left","factor":1}`, `{"load":"right","factor":1}`)
  conflicting = `{"load":"left","factor":1,"min_factor":2}`
  for (loads, field) in [
    ([left, conflicting, right], "loads[1].min_factor"),
    ([left, right, conflicting], "loads[1]"),
    ([left, left, conflicting], "loads[1]"),
  ] {
    first = "\{\"name\":\"B\",\"loads\":[{loads.join(",")}]}"
    expect refused_field("{first},{winds},{winds}", `["left","right"]`) == "combinations[0].{field}"
  }
}
