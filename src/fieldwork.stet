// Runs made-up fieldwork, while tablets drift out of reach and crash.
import random { Rng }
import ./device { Device }
import ./fleet { Fleet }
import ./household { Household }
import ./interview { Interview }
import ./made_up
import ./network { Faults, Percent, happens }
import ./questionnaire { Questionnaire }
import ./report
import ./tablet { Entry }

pub type Count = Int where it >= 1

pub data Plan {
  seed: Int,
  interviewers: Count,
  supervisors: Size,
  households: Count,
  ticks: Size,
  crashes: Size,
  offline: Percent,
  faults: Faults,
  gaps: Percent,
}

// Which tablets are in reach is drawn again after this many ticks.
const coverage_ticks = 25
const restart_percent = 10

pub type Fieldwork {
  form: read Questionnaire,
  plan: Plan,
  rng: Rng,
  pub readonly tablets: Fleet,
  pub readonly now: Size = 0,
  in_reach: List<Size> = [],
  crashes: Size = 0,
  pub readonly confirmed: List<Entry> = [],  // Their authors were told that they're saved.
}

pub fn Fieldwork.new(form: Questionnaire, plan: Plan) -> Fieldwork {
  var tablets = Fleet.new(plan.faults, plan.seed)
  for number in 1..=plan.interviewers {
    tablets.devices.push(Device.new("int{number}", :interviewer))
  }

  for number in 1..=plan.supervisors {
    tablets.devices.push(Device.new("sup{number}", :supervisor))
  }

  Fieldwork { form, plan, rng: random.stream(plan.seed, 1), tablets }
}

pub fn Fieldwork.tick(edit self) {
  require @now < @plan.ticks

  if @now % coverage_ticks == 0 {
    @in_reach = @tablets.everyone().filter(_ => not happens(edit @rng, @plan.offline))
  }

  // This spreads the crashes that are left over the ticks that are left.
  if @rng.below(@plan.ticks - @now) < @plan.crashes - @crashes { @crash_one() }
  for position in @tablets.everyone() {
    if not @tablets.devices[position].is_running() {
      if happens(edit @rng, restart_percent) { @tablets.devices[position].restart() }
    } else if happens(edit @rng, if position < @plan.interviewers { 50 } else { 15 }) {
      @work(position, none)
    }
  }

  @tablets.tick(@in_reach)
  @now += 1
}

// Half the time, the power fails just as something is being entered.
fn Fieldwork.crash_one(edit self) {
  running = @tablets.everyone().filter(position => @tablets.devices[position].is_running())
  position = @rng.choice(running) else return
  written = Size(@rng.between(0, @tablets.devices[position].unsaved() + 1))
  if happens(edit @rng, 50) { @work(position, crash_after: written) }
  @tablets.devices[position].crash(written)
  @crashes += 1
}

// Has a running tablet's owner do one thing. With `crash_after`, only that many entries get saved.
fn Fieldwork.work(edit self, position: Size, crash_after: Size?) {
  address = @address_for(position)
  edit actor = @tablets.devices[position]
  running = actor.memory else panic("only a running tablet is worked on")
  unvisited = Household.new()
  visit = Interview.of(@form, running.households.get(address) else unvisited)
  action = made_up.action(edit @rng, @form, actor.role, visit, @plan.gaps) else return
  {
    if crash_after is some(written) {
      return actor.enter_and_crash(@form, address, action, written)
    }

    _ = actor.enter(@form, address, action)
  } catch _ {
    panic("a made-up action fits the copy that it was made for")
  }

  @confirmed.push(actor.disk[actor.disk.size - 1])
}

// The households are dealt out among the interviewers, who sometimes cover for each other.
fn Fieldwork.address_for(edit self, position: Size) -> Text {
  has_own = position < min(@plan.interviewers, @plan.households)
  index = if has_own and happens(edit @rng, 90) {
    position
      + @plan.interviewers * @rng.below((@plan.households - position).ceil_div(@plan.interviewers))
  } else {
    @rng.below(@plan.households)
  }

  "H{(index + 1).zero_pad("{@plan.households}".size)}"
}

// Runs the ticks that are left. Then every tablet restarts, comes into reach and catches up.
pub fn Fieldwork.finish(edit self) {
  while @now < @plan.ticks { @tick() }
  for edit one in @tablets.devices {
    if not one.is_running() { one.restart() }
  }

  @tablets.sync(@tablets.everyone())
}

// Returns what happened, and the report that all the tablets agree on.
pub fn run(form: Questionnaire, plan: Plan) -> Text {
  var work = Fieldwork.new(form, plan)
  work.finish()
  reports = work.tablets.devices.map(one => {
    running = one.memory else panic("every tablet has restarted")
    report.of_survey(form, running.households)
  })

  if reports.any(other => other != reports[0]) { panic("tablets with the same entries agree") }

  first = work.tablets.devices[0]
  if not Set.of(first.disk).has_all(Set.of(work.confirmed)) { panic("no confirmed entry is lost") }

  net = work.tablets.network
  entries = first.disk.size.with_noun("entry", "entries")
  tablets = reports.size.with_noun("tablet", "tablets")
  "Fieldwork: {entries} on {tablets}, {work.crashes.with_noun("crash", "crashes")}\n"
    + "Messages: {net.sent.with_commas()} sent, {net.lost.with_commas()} lost, "
    + "{net.repeated.with_commas()} repeated\n"
    + "After catching up, every tablet gives this report.\n\n"
    + reports[0]
}
