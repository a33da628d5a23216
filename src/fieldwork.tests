import ./against_model { check_copy }
import ./completeness { assess }
import ./model_form { Form }
import ./questionnaire_file

// Five tablets crowd into two households, so that they often edit the same answer at once.
fn busy_plan(seed: Int, offline: Percent, faults: Faults, gaps: Percent = 0) -> Plan {
  Plan {
    seed,
    interviewers: 3,
    supervisors: 2,
    households: 2,
    ticks: 200,
    crashes: 20,
    offline,
    faults,
    gaps,
  }
}

fn check_fieldwork(model_form: Form, seed: Int, offline: Percent) {
  form = questionnaire_file.parse(model_form.text)
  faults = Faults { loss: 30, repeats: 30, max_delay: 12 }
  var work = Fieldwork.new(form, busy_plan(seed, offline, faults, gaps: each(0, 25)))
  while work.now < work.plan.ticks {
    for _ in 0..10 { work.tick() }
    devices = work.tablets.devices
    if devices[work.now / 10 % devices.size].memory is some(running) {
      check_copy(model_form, running, devices)
    }
  }

  work.finish()
  devices = work.tablets.devices
  check_copy(model_form, devices[0].memory else panic("it's running"), devices)
}

test "each tablet's copy matches the model, during the fieldwork and after it" (
  seed: Int,
  offline: Percent,
) {
  set_time_limit(120s)
  check_fieldwork(Form.sample(), seed, offline)
}

test "each tablet's copy matches the model on a made-up questionnaire" (
  seed: Int,
  offline: Percent,
) {
  set_time_limit(120s)
  var rng = random.new(seed)
  check_fieldwork(Form.made_up(edit rng), seed, offline)
}

type Delay = u16 where it <= 60
type Loss = Int where 0 <= it <= 90

test "whatever the faults, every tablet ends with every confirmed entry, and the same report" (
  seed: Int,
  offline: Percent,
  loss: Loss,
  repeats: Percent,
  max_delay: Delay,
) {
  set_time_limit(120s)
  form = questionnaire_file.parse(Form.sample().text)
  var work =
    Fieldwork.new(form, busy_plan(seed, offline, Faults { loss, repeats, max_delay }, gaps: 10))
  work.finish()
  expect work.confirmed.size > 0 and work.crashes > 0

  var reports = Set<Text>()
  for one in work.tablets.devices {
    running = one.memory else panic("it's running")
    expect Set.of(one.disk).has_all(Set.of(work.confirmed))
    expect Set.of(one.disk) == Set.of(work.tablets.devices[0].disk)
    expect Set.of(one.disk.map(entry => entry.stamp.id)).size == one.disk.size
    reports.add(report.of_survey(form, running.households))
  }

  expect reports.size == 1
}

// Without this, the tests above could pass on runs in which nothing is ever corrected or disputed.
test "made-up fieldwork reaches every status, and disputes over the list" {
  form = questionnaire_file.parse(Form.sample().text)
  var seen = Set<Text>()
  for seed in 0..30 {
    var work = Fieldwork.new(form, busy_plan(seed, 60, Faults {}, gaps: 10))
    work.finish()
    running = work.tablets.devices[0].memory else panic("it's running")
    for _, home in running.households {
      visit = Interview.of(form, home)
      for slot in visit.slots { seen.add(slot.status().name) }
      if assess(visit).is_complete { seen.add("complete") }
      if visit.members.any(member => member.listing is :disputed(_)) { seen.add("list") }
    }
  }

  expect seen == Set.of(interview.Status.all.map(status => "{status.name}") + ["complete", "list"])
}

test "a crash that's counted takes a tablet down" (seed: Int) {
  form = questionnaire_file.parse(Form.sample().text)
  var work = Fieldwork.new(form, busy_plan(seed, 0, Faults {}))
  work.crash_one()
  expect work.crashes == 1 and work.tablets.devices.count(one => not one.is_running()) == 1
}
