import ./by_hand { lone_removal }

fn stamp(tablet: Str, number: Size) -> Stamp {
  Stamp { id: EntryId { tablet, number }, role: :interviewer, replaces: [] }
}

const ana = PersonId { added_by: stamp("ivy", 1).id }
const ben = PersonId { added_by: stamp("ian", 1).id }

fn age_of(person: PersonId) -> Place { Place { subject: :person(person), question: 0 } }

test "an answer stays with its person when another takes their line, and their name" {
  var home = Household.new()
  home.merge(stamp("ivy", 1), :name(ana, "Ana"))
  home.merge(stamp("ivy", 2), :answer(age_of(ana), :number(17)))
  home.merge(stamp("ian", 1), :name(ben, "Ana"))
  expect home.members().map(member => member.id) == [ben, ana]
  expect home.answer(age_of(ana)) == :agreed(:number(17))
  expect home.answer(age_of(ben)) == :blank
}

test "a removed person keeps their answers" {
  var home = Household.new()
  home.merge(stamp("ivy", 1), :name(ana, "Ana"))
  home.merge(stamp("ivy", 2), :answer(age_of(ana), :number(17)))
  home.merge(Stamp { ..stamp("ivy", 3), replaces: [ana.added_by] }, :presence(ana, lone_removal()))
  nobody = Frozen.of(Kept { names: [], people: [] })
  expect home.members() == [Member { id: ana, name: :agreed("Ana"), listing: :removed([nobody]) }]
  expect home.answer(age_of(ana)) == :agreed(:number(17))
}

test "a change replaces only entries about the facts that it speaks of" {
  var home = Household.new()
  home.merge(stamp("ivy", 1), :name(ana, "Ana"))
  home.merge(stamp("ivy", 2), :answer(age_of(ana), :number(17)))
  correction = Change.answer(age_of(ana), :number(14))
  expect home.replaced_by(correction, :interviewer) == [stamp("ivy", 2).id]
  expect home.replaced_by(correction, :supervisor) == [stamp("ivy", 2).id, ana.added_by]
  expect home.replaced_by(:answer(age_of(ben), :number(14)), :supervisor) == []
  expect home.replaced_by(:name(ana, "Anna"), :supervisor) == [stamp("ivy", 1).id]
  expect home.replaced_by(:presence(ana, lone_removal()), :supervisor) == [stamp("ivy", 1).id]
  expect home.replaced_by(:presence(ben, lone_removal()), :supervisor) == []
}
