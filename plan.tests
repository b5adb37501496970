import random
import ./fixtures { machine, skill }

fn plan_of(skills: [Skill], machines: [Machine] = []) -> Plan {
  Plan.new(Draft { machines, skills })
}

fn names(plan: Plan) -> List<Text> { plan.skills.map(each_skill => "{each_skill.name}") }

test "skills come after their prerequisites, and otherwise keep their order" {
  expect names(plan_of([skill("c"), skill("a"), skill("b")])) == ["c", "a", "b"]
  expect names(plan_of([skill("c", ["b"]), skill("b", ["a"]), skill("a")])) == ["a", "b", "c"]
}

test "a plan that can't be followed is refused" {
  expect plan_of([]) fails :no_skills
  expect plan_of([skill("a"), skill("a")]) fails :repeated_name("a")
  expect plan_of([skill("a"), skill("b", ["a", "a"])]) fails :repeated_name("a")
  expect plan_of([skill("a")], [machine("saw"), machine("saw")]) fails :repeated_name("saw")
  expect plan_of([skill("a", ["b"])]) fails :unknown_prerequisite("a", "b")
  expect plan_of([skill("a", machines: ["saw"])]) fails :unknown_machine("a", "saw")
  expect plan_of([skill("a")], [machine("saw")]) fails :unused_machine("saw")
  expect plan_of([skill("a", ["a"])]) fails :circle(["a"])
  expect plan_of([skill("a", ["b"]), skill("b", ["a"]), skill("c")]) fails :circle(["a", "b"])
}

const source = """
  \{"skills": [\{"name": "Sägen", "requires": [], "watching_hours": 1.5, "supervised_hours": 4,
    "recovery_hours": 3, "exam_hours": 10}]}
  """

test "a plan is read from JSON" {
  expect Plan.from_json(source).skills == [Skill { ..skill("Sägen"), watching_hours: 1.5 }]
}

test "every prerequisite and machine is read, however many there are" {
  hours = `"watching_hours": 2, "supervised_hours": 4, "recovery_hours": 3, "exam_hours": 10`
  plan = Plan.from_json("""
    \{"machines": [\{"name": "x", "briefing_months": 1}, \{"name": "y", "briefing_months": 6},
      \{"name": "z", "briefing_months": 24}],
     "skills": [\{"name": "e", "requires": ["d", "a", "c", "b"], "machines": ["z", "x", "y"], {hours}},
      \{"name": "a", {hours}}, \{"name": "b", {hours}}, \{"name": "c", {hours}}, \{"name": "d", {hours}}]}
    """)

  expect plan.skills.last() == skill("e", ["d", "a", "c", "b"], ["z", "x", "y"])
  expect plan.machines.map(read => read.briefing_months) == [1, 6, 24]
}

// The proof says nothing of a draft that is refused.
test "any draft without a circle is accepted in any order, with nothing lost" (seed: u64) {
  var rng = random.new(seed), skills = List<Skill>()
  for number in 0..rng.between(1, 9) {
    earlier = skills.map(other => other.name)
    skills.push(skill("skill {number}", rng.sample(earlier, rng.between(0, number))))
  }

  var shuffled = copy skills
  rng.shuffle(edit shuffled)
  expect plan_of(shuffled).skills.sorted_by(kept => kept.name) == skills
}

test "a misspelled field or a value out of range is refused" {
  (right, wrong) = each(
    ("requires", "require"),
    ("1.5", "-1"),
    ("1.5", "1.505"),
    (": 3", ": 0"),
    ("Sägen", " "),
    ("Sägen", `a\u001b`),
    ("Sägen", `a\nb`),
  )

  expect Plan.from_json(source.replace(right, wrong)) fails json.Error { .. }
}
