import server/scenarios { CommandResult }
import ./story { has_row, outcome, played }

test "people who share a name are told apart by their ids" {
  twice = "sam adds Ana\nsync\n"
  expect played("{twice}sam removes Ana") == "Ana could be Ana@ivy.1 or Ana@sam.1"
  output = played("{twice}sam removes Ana@sam.1\nsam reports")
  expect has_row(output, "Members: Ana@ivy.1, Ana@sam.1 (removed)")
}

test "the ids that are offered for a name of several words can be typed back" {
  twice = "ivy adds \"Ana Paz\"\n".repeat(2)
  expect played("{twice}ivy removes \"Ana Paz\"")
    == `"Ana Paz" could be "Ana Paz"@ivy.2 or "Ana Paz"@ivy.3`
}

type NameParts = List<u8> where it.size <= 5

test "whatever a shared name is, the first that's offered means the first of them" (
  parts: NameParts,
) {
  pieces: List<Text> = ["a", " a", "é", "-", "'", `""`, "@", "#", ".", "/"]
  name = "\"B{parts.map(part => pieces[Int(part) % pieces.size]).join("")}\""
  twice = "ivy adds {name}\n".repeat(2)
  (_, some(offered)) =
    played("{twice}ivy removes {name}").cut_text(" could be ") else panic("it's refused")
  expect played("{twice}ivy removes {offered.cut_text(" or ").0}\nivy reports")
    .contains("@ivy.2 (removed)")
}

test "an id has to match in full" {
  twelve = "ivy adds Ana\n".repeat(11)
  output = played("{twelve}ivy answers age = 30 for Ana@ivy.1\nivy reports")
  expect has_row(output, "Ana@ivy.1 age 30") and has_row(output, "age 1 answer sum 30")
}

test "a person whose name is disputed goes by either" {
  renamed = "ivy renames Ana to Anna\nian renames Ana to Hana\nsync\n"
  output = played("{renamed}sam answers age = 30 for {each("Anna", "Hana")}\nsam reports")
  expect has_row(output, "Hana/Anna age 30")
}

test played {
  "ivy sings"                                        => "expected one of adds, removes, restores, renames, answers, crashes, restarts, reports"
  "eve adds Ben"                                     => "no interviewer or supervisor is named eve"
  "supervisor ivy"                                   => "there's already a tablet named ivy"
  "supervisor sync"                                  => "a tablet can't be named sync"
  "sync ivy ivy"                                     => "a sync needs two tablets, or none to mean all of them"
  "ivy restarts"                                     => "ivy hasn't crashed"
  "ivy crashes\nivy adds Ben"                        => "ivy has crashed, and hasn't restarted"
  "ivy adds Ben\nsync ivy ian\nsam removes Ben"      => "sam knows nobody named Ben in this household"
  "household other\nivy removes Ana"                 => "ivy knows nobody named Ana in this household"
  "ivy removes Ana@ivy.2"                            => "ivy knows nobody named Ana@ivy.2 in this household"
  "ivy renames Ana Anna"                             => "expected `to`"
  "ivy answers height = 2"                           => "no question is named height"
  "ivy answers age = 100 for Ana"                    => "age is a number from 0 to 99"
  "ivy answers age = (declined) for Ana"             => "expected (refused) or (unknown)"
  "ivy answers age = () for Ana"                     => "expected (refused) or (unknown)"
  "ivy answers age = refused for Ana"                => "expected a whole number"
  `ivy answers tenure = "(refused)"`                 => "tenure is one of owned, rented"
  "ivy answers tenure = (refused"                    => "expected `)`"
  "ivy answers tenure = owned\nivy answers rent = (refused)" => "that question is skipped on this tablet"
  "ivy answers age = 1"                              => "expected `for` and a person's name"
  "ivy answers tenure = owned for Ana"               => "tenure is about the whole household"
  "ivy answers tenure = owned\nivy answers rent = 5" => "that question is skipped on this tablet"
}

test "a # in an address or an answer isn't taken for a comment" {
  line = each("household Flat #4", "household Flat#4", "ivy adds Ben #2", "ivy adds Ben#")
  expect played(line)
    == "a comment needs a space on each side of its #, and text with a # needs quotes"
  expect has_row(played("ivy adds \"Ben #2\" # The son.\nivy reports"), "Members: Ana, Ben #2")
}

table AddressPart | written: Str {
  digit           | "4"
  space           | " "
  hash            | "#"
  spaced_hash     | " # "
  word            | " Lane"
}

type AddressParts = List<AddressPart> where it.size <= 4

test "an address is read in full or refused, and in quotes it's always read" (parts: AddressParts) {
  address = "Flat{parts.map(part => part.written).join("")}"
  heading = "Household {address.trim()}: incomplete\n"
  visit = "\nivy adds Ben  # A comment.\nivy reports"
  expect played("household \"{address}\"{each("", " # Upstairs.")}{visit}").contains(heading)

  (output, problem) = outcome("household {address}{visit}")
  if problem is some(message) {
    expect address.trim().has(' ') or address.has('#')
    expect message.contains("quotes") == address.has('#')
  } else {
    expect output.contains(heading)
  }
}

// Each pair prints alike. The first has its accent as one character, and as two.
test "text that differs only in how it was typed is the same address, name or answer" {
  (one, other) = each(("Jos\u{e9}", "Jose\u{301}"), ("Bo", `" Bo "`), ("Bo", "\"Bo\u{a0}\""))
  twice = played("household {one}\nivy adds Cy\nhousehold {other}\nivy removes Cy\nivy reports")
  expect has_row(twice, "Members: Cy (removed)")

  namesakes = played("ivy adds {one}\nivy adds {other}\nivy reports")
  expect has_row(namesakes, "Members: Ana, {one}@ivy.2, {one}@ivy.3")

  working = "ivy answers age = 30 for Ana\nivy answers works = yes for Ana\nsync\n"
  jobs = "ivy answers job = {one} for Ana\nsam answers job = {other} for Ana\nsync\n"
  expect has_row(played("{working}{jobs}sam reports"), "Ana job {one}")
}

type Owner = ivy | ian | sam
type Owners = List<Owner> where it.size <= 4

test "a sync either catches up every tablet that it names, or is refused with the reason" (
  named: Owners,
  crashed: Owners,
) {
  adds = Owner.all.map(owner => "{owner.name} adds by-{owner.name}\n").join("")
  down = Owner.all.filter(owner => crashed.has(owner))
  crashes = down.map(owner => "{owner.name} crashes\n").join("")
  synced = "{adds}{crashes}sync {named.map(owner => owner.name).join(" ")}\n"
  if named.first_where(owner => down.has(owner)) is some(owner) {
    expect played(synced) == "{owner.name} has crashed, and hasn't restarted"
  } else if Set.of(named).size == 1 {
    expect played(synced) == "a sync needs two tablets, or none to mean all of them"
  } else {
    group = Owner.all.filter(owner => if named.is_empty() {
      not down.has(owner)
    } else {
      named.has(owner)
    })

    for owner in group {
      output = played("{synced}{owner.name} reports")
      expect Owner.all.filter(other => output.contains("by-{other.name}")) == group
    }
  }
}

test "whatever is wrong with a line, only the lines before it print anything" {
  line = each(
    "supervisor sol",
    "household other",
    "sync ivy sam",
    "ivy adds Ben",
    "ivy removes Ana",
    "ivy restores Ana",
    "ivy renames Ana to Bo",
    "ivy answers age = 3 for Ana",
    "ivy crashes",
    "ian restarts",
    "ivy reports",
    "ian reports",
  )
  wrong = line + each(" now", " 2", ` "now"`, "!", " #now", " reports")
  earlier = "ian crashes\n" + each("", "sam reports\n")
  (output, problem) = outcome("{earlier}{wrong}\nsam reports")
  expect problem is not none and output == played(earlier)
}

test "a sync that names a crashed tablet is refused, and a bare one leaves it out" with scenarios {
  script = """
    interviewer ivy
    supervisor sam
    household H
    ivy adds Ana
    sam crashes
    sync
    sync ivy sam
    """
  expect story.command("play form script", story.ages, script) == CommandResult {
    exit_code: 1,
    stderr: "survey: script:7: sam has crashed, and hasn't restarted\n",
  }
}

test "a refused line prints nothing, and earlier lines' reports are still printed" with scenarios {
  script = """
    interviewer ivy
    supervisor sam
    household H
    ivy adds Ana
    ivy answers age = 40 for Ana
    ivy reports
    ivy reports now
    """
  expect story.command("play form script", story.ages, script) == CommandResult {
    exit_code: 1,
    stdout: """
      == ivy's copy ==
      Household H: complete
        Members: Ana
        Usable answers:
          Ana  age  40
        Shelved answers: none
        Return visit: none

      Totals of usable answers: 1 interview, 1 complete
        age  1 answer  sum 40

      """,
    stderr: "survey: script:7: unexpected `now`\n",
  }
}

test "an unquoted address can't have a comment, which may be the rest of the address"
    with scenarios {
  form = """
    household rent "Monthly rent?" number 0..5000
    """
  script = """
    interviewer ivy
    household Flat # 4
    ivy answers rent = 400
    household Flat # 5
    ivy answers rent = 500
    ivy reports
    """
  expect story.command("play form script", form, script) == CommandResult {
    exit_code: 1,
    stderr: "survey: script:2: put the address in quotes, since a comment follows it\n",
  }
}
