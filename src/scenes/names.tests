// Which names a new upload or bridge may have.
import error
import json
import server/scenarios { Reply, TestClient }
import ../samples { capacity_file, force_file }
import ../sheets
import ./helpers {
  add_bridge, ample, combinations, example_capacities, example_combinations, example_forces, lane,
  refuses_field, refuses_line, revise, tandem, upload_capacities, upload_combinations,
  upload_forces, weight_alone, with_bridge,
}

with scenarios

// ## Invisible characters

test "a name with a no-break space after it doesn't become a second member" {
  with_bridge((ann, _) => {
    reply = upload_forces(ann, "{example_forces}\nG1\u{a0},5,shear,weight,999")
    expect reply.status() == 400 and reply.text_at("error").contains("line 14")
    expect reply.text_at("field") == "member"
  })
}

// Sends the name in each place where an analyst writes one, and returns the places that took it.
// The others have to name the field, and in a file the line.
fn places_taking(name: Str, analyst: TestClient) -> List<Text> {
  quoted = json.quote(name)
  replies: List<(Text, Int?, Reply)> = [
    ("name", none, add_bridge(analyst, name)),
    (
      "combinations[1].name",
      none,
      upload_combinations(analyst, example_combinations.replace(`"Storm"`, quoted)),
    ),
    (
      "combinations[0].loads[1].load",
      none,
      upload_combinations(analyst, example_combinations.replace(`"traffic"`, quoted)),
    ),
    (
      "combinations[0].loads[0].action",
      none,
      upload_combinations(analyst, combinations([tandem(name), lane(name)])),
    ),
    ("member", 2, upload_capacities(analyst, example_capacities.replace("G1", name))),
    ("effect", 4, upload_capacities(analyst, example_capacities.replace("axial", name))),
    ("member", 2, upload_forces(analyst, example_forces.replace("G1", name))),
    ("effect", 10, upload_forces(analyst, example_forces.replace("axial", name))),
    ("load", 3, upload_forces(analyst, example_forces.replace("traffic", name))),
  ]

  var taking = List<Text>()
  for (field, line, reply) in replies {
    if reply.status() == 201 {
      taking.push(field)
    } else {
      expect refuses_field(reply, field)
      if line is some(number) { expect refuses_line(reply, number) }
    }
  }

  taking
}

// Unicode's spaces, and then the marks that take no room.
const invisible: Str =
  "\u{a0}\u{1680}\u{2000}\u{2003}\u{2007}\u{2009}\u{200a}\u{202f}\u{205f}\u{3000}"
    + "\u{ad}\u{200b}\u{200c}\u{200d}\u{2060}\u{3164}\u{feff}\u{fe0f}\u{34f}"

test "no new name can begin or end with an invisible character" {
  with_bridge((ann, _) => {
    for char in "{invisible}\u{1}\u{7f}".chars {
      for name in ["{char}X", "X{char}", "{char}", "{char}Mill Road", "Mill Road{char}"] {
        expect places_taking(name, ann) == []
      }
    }

    expect places_taking("葛\u{e0100}\u{e0100}", ann) == []
    expect ann.get("/bridges/1/uploads").int_at("items.size") == 0
    expect ann.get("/bridges").int_at("items.size") == 1
  })
}

test "a new name may have an invisible character inside, or end with a mark on a visible one" {
  with_bridge((ann, _) => {
    for char in invisible.chars { expect places_taking("X{char}Y", ann).size == 9 }

    // Only a bridge's name may have a control character inside.
    expect places_taking("X\u{1}Y", ann) == ["name"]

    // These end with an accent, or with a mark that picks a character's shape.
    for name in ["Cafe\u{301}", "葛\u{e0100}", "G \u{26a0}\u{fe0f}"] {
      expect places_taking(name, ann).size == 9
    }
  })
}

// ## Names in a drill-down's path

test "a member that no drill-down could reach is refused" {
  with_bridge((ann, cy) => {
    expect cy.get("/bridges/1/revisions/1/members/Pier%201%2F%2FA/axial/0").status() == 400
    reply = upload_forces(ann, example_forces.replace("Pier 1/A", "Pier 1//A"))
    expect reply.status() == 400 and reply.text_at("error").contains("line 10")
    expect reply.text_at("field") == "member"
  })
}

test "a member or an effect can't be named just U+FFFD, which no drill-down could reach" {
  with_bridge((ann, cy) => {
    for (point, field) in [("G,0,\u{fffd}", "effect"), ("\u{fffd},0,M", "member")] {
      for reply in [
        upload_capacities(ann, "{point},10,10"),
        upload_forces(ann, "{point},weight,20"),
      ] {
        expect refuses_line(reply, 2) and reply.text_at("field") == field
      }
    }

    // A load's name isn't in a path.
    (member, point) = ("Tr\u{fffd}ger 1", "Tr\u{fffd}ger 1,0,σ")
    _ = revise(ann, weight_alone, "{point},10,10", ["{point},weight,20\n{point},\u{fffd},1"])
    expect cy.get("/bridges/1/revisions/1/members/{member.percent_encode()}/%CF%83/0")
        .json_at("high.force")
      == "20.000"
  })
}

fn is_read<T>(attempt: fn() -> T fails error.Error) -> Bool {
  _ = attempt() catch error.Error { status: 400, .. } { return false }
  true
}

// Every name of up to four characters that are a letter or mean something in a path.
fn path_like_names() -> List<Text> {
  var all = List<Text>(), longest: List<Text> = [""]
  for _ in 0..4 {
    longest = longest.flat_map(name => `a/\.;`.char_list().map(char => "{name}{char}"))
    all.extend(longest)
  }

  all
}

test "a file may name a member or an effect just if a checker can drill into it" {
  set_time_limit(5m)
  with_bridge((ann, cy) => {
    var rows = "", taken = List<Text>()
    for name in path_like_names() {
      part = name.percent_encode()
      fits = cy.get("/bridges/1/revisions/1/members/{part}/{part}/0").status() == 404
      for point in ["{name},0,M", "G,0,{name}"] {
        expect is_read(() => sheets.read_forces(force_file("{point},weight,1"))) == fits
        expect is_read(() => sheets.read_capacities(capacity_file("{point},1,1"))) == fits
      }

      if fits {
        rows.add("{name},0,{name},weight,1\n")
        taken.push(name)
      }
    }

    expect taken.has("a/a") and revise(ann, forces: [rows]) == 1
    for name in taken {
      part = name.percent_encode()
      expect cy.get("/bridges/1/revisions/1/members/{part}").text_at("member.name") == name
      expect cy.get("/bridges/1/revisions/1/members/{part}/{part}/0").text_at("point.effect")
        == name
      expect cy.get("/bridges/1/comparison/{part}?before=1&after=1").int_at("points.unchanged") == 1
    }
  })
}

// Every character up to U+00FF, those that end Unicode's first plane, and one from each later
// plane. Then every pair of pieces that a server might decode or replace.
fn odd_names() -> List<Text> {
  var all = List<Text>()
  for (first, last, step) in [(0, 0xff, 1), (0xfff0, 0xffff, 1), (0x1_ffff, 0x10_ffff, 0x1_0000)] {
    for code in first..=last by step { all.push("{Char.of(u32(code)) else continue}") }
  }

  pieces = "a / . % %2F %2e %FF %00 + ? # \u{fffd} \u{ff0f} \u{ff0e}".words().list()
  all + pieces.flat_map(first => pieces.map(second => "{first}{second}"))
}

test "every point that a new file can name can be drilled into" {
  set_time_limit(5m)
  with_bridge((ann, cy) => {
    var rows = "", points = List<(Text, Text)>()
    for name in odd_names() {
      cell = "\"{name.replace(`"`, `""`)}\""
      for (point, member, effect) in [
        ("{cell},0,Mz", copy name, Text("Mz")),
        ("G1,0,{cell}", Text("G1"), copy name),
      ] {
        is_taken = is_read(() => sheets.read_forces(force_file("{point},weight,1")))
        expect is_read(() => sheets.read_capacities(capacity_file("{point},1,1"))) == is_taken
        if not is_taken { continue }
        rows.add("{point},weight,20\n")
        points.push((member, effect))
      }
    }

    _ = revise(ann, weight_alone, ample, [rows])
    lost = points.filter(((member, effect)) => {
      path = "/bridges/1/revisions/1/members/{member.percent_encode()}/{effect.percent_encode()}/0"
      reply = cy.get(path)
      reply.status() != 200
        or reply.text_at("point.effect") != effect
        or reply.json_at("high.force") != "20.000"
    })

    expect lost == [] and points.size > 600
  })
}
