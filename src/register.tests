import random

fn version(tablet: Str, role: Role, value: Int, replaces: [Version<Int>]) -> Version<Int> {
  id = EntryId { tablet, number: value }
  Version { stamp: Stamp { id, role, replaces: replaces.map(other => other.stamp.id) }, value }
}

fn merged(versions: [Version<Int>]) -> Register<Int> {
  var register = Register.new<Int>()
  for version in versions { register.merge(version) }
  register
}

expect merged([]).reading() == :blank

test "a correction replaces what its author saw, even if it arrives first" {
  first = version("ivy", :interviewer, 17, [])
  correction = version("sam", :supervisor, 14, [first])
  expect merged([first, correction]).reading() == :agreed(14)
  expect merged([correction, first, first]).reading() == :agreed(14)
}

test "answers given without sight of each other are disputed, unless they're equal" {
  ivy = version("ivy", :interviewer, 17, [])
  sam = version("sam", :supervisor, 14, [])
  expect merged([sam, ivy, sam]).reading() == :disputed([ivy, sam])
  expect merged([ivy, version("sam", :supervisor, 17, [])]).reading() == :agreed(17)
}

test "only a supervisor replaces a supervisor" {
  ivy = version("ivy", :interviewer, 17, [])
  sam = version("sam", :supervisor, 14, [])
  expect merged([ivy, sam]).replaced_by(:interviewer) == [ivy.stamp.id]
  expect merged([ivy, sam]).replaced_by(:supervisor) == [ivy.stamp.id, sam.stamp.id]
}

test "every order of arrival gives the same reading" (seed: Int) {
  first = version("ivy", :interviewer, 1, [])
  left = version("ivy", :interviewer, 2, [first])
  right = version("sam", :supervisor, 3, [first])
  last = version("ian", :interviewer, 4, [left])
  var versions = [first, left, right, last, first, left], rng = random.new(seed)
  rng.shuffle(edit versions)
  expect merged(versions).reading() == :disputed([last, right])
}
