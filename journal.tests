import ./fixtures { briefing, day, entry, mishap }

const start = `{"date": "2026-09-11", "apprentice": "Lena", `

fn kind_of(rest: Str) -> Kind { from_json_lines("{start}{rest}}")[0].kind }

fn line_of(event: Event) -> Text {
  json.encode(Line {
    date: event.date,
    apprentice: event.apprentice,
    kind: Flat { value: event.kind },
  })
}

test "each kind of event is read" {
  expect kind_of(`"event": "enrollment", "exam": "2026-11-16"`)
    == :enrollment(Enrollment { exam: day(70) })
  expect kind_of(`"event": "reschedule", "exam": "2026-11-16"`)
    == :reschedule(Reschedule { exam: day(70) })
  expect kind_of(`"event": "signature", "week": "2026-09-07"`)
    == :signature(Signature { week: day(0) })
  expect kind_of(`"event": "briefing", "machine": "saw"`) == :briefing(Briefing { machine: "saw" })
  expect kind_of(`"event": "mishap", "skill": "ripping"`) == :mishap(Mishap { skill: "ripping" })
  expect kind_of(`"event": "school", "from": "2026-09-14", "through": "2026-09-14"`)
    == :school(SchoolBlock { from: day(7), through: day(7) })
  expect kind_of(`"event": "absence", "from": "2026-09-14", "through": "2026-09-14"`)
    == :absence(Absence { from: day(7), through: day(7) })

  entries = `[{"day": "2026-09-08", "skill": "ripping", "mode": "alone", "hours": 1.5}]`
  expect kind_of(`"event": "report", "week": "2026-09-07", "entries": ` + entries)
    == :report(Report { week: day(0), entries: [entry(1, "ripping", :alone, 1.5)] })
}

// The proofs begin at the events, so nothing but this would notice a line or an entry that's
// dropped.
test "any journal is read back whole and in order, even if lines repeat" (
  events: List<Event>,
  repeats: Bool,
) {
  written = if repeats { events.flat_map(event => [event, event]) } else { events }
  expect from_json_lines(written.map(line_of).join("\n"))
    == List.filled_by(written.size, at => Event { ..written[at], line: at + 1 })
}

test "blank lines are skipped, but counted" {
  source = "\r\n" + start + `"event": "briefing", "machine": "saw"}` + "\r\n \n"
  expect from_json_lines(source) == [
    Event {
      date: day(4),
      apprentice: "Lena",
      kind: :briefing(Briefing { machine: "saw" }),
      line: 2,
    },
  ]
}

test "a misspelled, repeated, missing or impossible field is refused" {
  rest = each(
    `"event": "mishap", "skill": "ripping", "machin": "saw"`,
    `"event": "mishap", "skill": "ripping", "skill": "planing"`,
    `"event": "mishap"`,
    `"event": "accident", "skill": "ripping"`,
    `"event": "signature", "week": "2026-02-30"`,
    `"event": "school", "from": "2026-09-14", "through": "2026-09-13"`,
    `"event": "absence", "from": "2026-09-14", "through": "2026-09-13"`,
    `"event": "absence", "from": "2026-09-14"`,
    `"skill": "ripping"`,
  )

  expect kind_of(rest) fails SyntaxError { line: 1, .. }
}

test "looking back keeps that day's events, and the journal's order" {
  var events: List<Event> = [
    mishap(5, "ripping"),
    briefing(6, "saw"),
    briefing(5, "saw"),
    briefing(4, "planer"),
  ]
  look_back(edit events, day(5))
  expect events == [mishap(5, "ripping"), briefing(5, "saw"), briefing(4, "planer")]
}

test "a misspelled field is blamed on its own line" {
  right = start + `"event": "mishap", "skill": "ripping", "machine": "saw"}`
  source = [right, right, right.replace("machine", "machin")].join("\n")
  expect refusal_of(source) == `line 3: "machin": machin isn't allowed here. Did you mean machine?`
}

fn refusal_of(source: Str) -> Text {
  _ = from_json_lines(source) catch e { return e.text() }
  panic("the journal was accepted")
}

type Slip = cut_off(at: u16) | lost_character(at: u16) | extra_field

fn spoiled(line: Str, slip: Slip) -> Text {
  var characters = line.char_list()
  match slip {
    :cut_off(at) => characters.truncate(Int(at) % characters.size)
    :lost_character(at) => _ = characters.remove(Int(at) % characters.size)
    :extra_field => return line.trim_suffix("}") + `, "signed by": "Uwe"}`
  }

  characters.map(character => "{character}").join("")
}

test "a refusal points to the line with the slip, and to no other" (
  earlier: List<Event>,
  victim: Event,
  later: List<Event>,
  slip: Slip,
) {
  lines = earlier.map(line_of) + [spoiled(line_of(victim), slip)] + later.map(line_of)
  _ = from_json_lines(lines.join("\n")) catch e {
    expect e.text().starts_with("line {earlier.size + 1}: ")
    expect e.text().count("line ") == 1
    if slip is :extra_field { expect e.text().contains("signed by") }
    return
  }

  // The other slips may leave a line that can still be read.
  expect slip is not :extra_field
}
