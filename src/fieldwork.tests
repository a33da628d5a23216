import ./household { PersonId }
import ./interview { Slot }
import ./model { Ask, Home }
import ./questionnaire_file
import ./tablet { Tablet }

// Five tablets crowd into two households, so that they often edit the same answer at once.
fn busy_plan(seed: Int, offline: Percent, faults: Faults) -> Plan {
  Plan {
    seed,
    interviewers: 3,
    supervisors: 2,
    households: 2,
    ticks: 200,
    crashes: 20,
    offline,
    faults,
  }
}

fn check_slot(slot: Slot, home: Home) {
  ask = Ask.all[slot.place.question]
  person: PersonId? = if slot.place.subject is :person(id) { id } else { none }
  expect Int(slot.applies) == home.applies(ask, person)

  values = match slot.reading {
    :blank => []
    :agreed(value) => [value]
    :disputed(versions) => versions.map(version => version.value)
  }

  expect Set.of(values) == Set.of(home.values(ask, person))
  expect (slot.reading is :disputed(_)) == (home.values(ask, person).size > 1)
}

fn check_copy(form: Questionnaire, running: Tablet, devices: [Device]) {
  var homes = List<Home>()
  for address in Set.of(running.log.map(entry => entry.address)) {
    home = Home.of(running.log, address, devices)
    visit = Interview.of(form, running.households[address])
    expect Set.of(visit.members.map(member => member.id)) == Set.of(home.people())
    expect Set.of(visit.slots.map(slot => slot.place)).size
      == Ask.all.sum(ask => home.subjects(ask).size)
    for slot in visit.slots { check_slot(slot, home) }
    expect visit.is_complete() == home.is_complete()
    homes.push(home)
  }

  printed =
    report.of_survey(form, running.households).lines().map(line => line.words().list().join(" "))
  expect printed.last_items(Ask.all.size + 1) == model.totals(homes)
}

test "each tablet's copy matches the model, during the fieldwork and after it" (
  seed: Int,
  offline: Percent,
) {
  set_time_limit(120s)
  form = questionnaire_file.parse(model.form_text)
  var work =
    Fieldwork.new(form, busy_plan(seed, offline, Faults { loss: 30, repeats: 30, max_delay: 12 }))
  while work.now < work.plan.ticks {
    for _ in 0..10 { work.tick() }
    devices = work.tablets.devices
    if devices[work.now / 10 % devices.size].memory is some(running) {
      check_copy(form, running, devices)
    }
  }

  work.finish()
  check_copy(form, work.tablets.devices[0].memory else panic("it's running"), work.tablets.devices)
}

type Delay = u16 where it <= 60
type Loss = Int where 0 <= it <= 90

test "whatever the faults, every tablet ends with every confirmed entry, and the same report" (
  seed: Int,
  offline: Percent,
  loss: Loss,
  repeats: Percent,
  max_delay: Delay,
) {
  set_time_limit(120s)
  form = questionnaire_file.parse(model.form_text)
  var work = Fieldwork.new(form, busy_plan(seed, offline, Faults { loss, repeats, max_delay }))
  work.finish()
  expect work.confirmed.size > 0 and work.crashes > 0

  var reports = Set<Text>()
  for one in work.tablets.devices {
    running = one.memory else panic("it's running")
    expect Set.of(one.disk).has_all(Set.of(work.confirmed))
    expect Set.of(one.disk) == Set.of(work.tablets.devices[0].disk)
    expect Set.of(one.disk.map(entry => entry.stamp.id)).size == one.disk.size
    reports.add(report.of_survey(form, running.households))
  }

  expect reports.size == 1
}

// Without this, the tests above could pass on runs in which nothing is ever corrected or disputed.
test "made-up fieldwork reaches every status, and disputes over the list" {
  form = questionnaire_file.parse(model.form_text)
  var seen = Set<Text>()
  for seed in 0..30 {
    var work = Fieldwork.new(form, busy_plan(seed, 60, Faults {}))
    work.finish()
    running = work.tablets.devices[0].memory else panic("it's running")
    for _, home in running.households {
      visit = Interview.of(form, home)
      for slot in visit.slots { seen.add(slot.status().name) }
      if visit.is_complete() { seen.add("complete") }
      if visit.members.any(member => member.presence is :disputed(_)) { seen.add("list") }
    }
  }

  expect seen == Set.of(interview.Status.all.map(status => "{status.name}") + ["complete", "list"])
}
