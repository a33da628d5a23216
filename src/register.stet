// The merge rule for one fact, such as one person's age. Each version of the fact names the
// versions that its author saw and meant to replace. The others all stand, so no clock picks a
// winner, and versions that stand together and differ are a dispute.

pub type Role = interviewer | supervisor

// A tablet numbers its own entries from 1.
pub data EntryId { tablet: Text, number: Size }
pub EntryId is Ordered

// Who made an entry, and which entries it replaces.
pub data Stamp { id: EntryId, role: Role, replaces: List<EntryId> }

pub data Version<T> { stamp: Stamp, value: T }

pub type Reading<T> = blank | agreed(T) | disputed(List<Version<T>>)

pub type Register<T: Key + Copy + Owned> {
  pub readonly standing: List<Version<T>> = [],
  replaced: Set<EntryId> = Set(),
  pub readonly heard: ProofOnly<List<Version<T>>> = proof_only([]),
}
  claim every id: EntryId { @replaced.has(id) == is_replaced(@heard, id) }

  // A version stands exactly when it was heard, and nothing that was heard replaces it.
  claim every version: Version<T> {
    @standing.has(version) == (@heard.has(version) and not is_replaced(@heard, version.stamp.id))
  }

pub spec fn is_replaced<T>(heard: [Version<T>], id: EntryId) -> Bool {
  any version in heard { version.stamp.replaces.has(id) }
}

pub fn Register.new<T: Key + Copy + Owned>() -> Register<T> {
  claim result.heard.size == 0

  Register {}
}

// Versions may come in any order, and more than once.
pub fn Register.merge(edit self, version: Version<T>) {
  claim @heard == old @heard + [version]

  @replaced.extend(version.stamp.replaces)
  @standing.retain(other => not version.stamp.replaces.has(other.stamp.id))
  if not @replaced.has(version.stamp.id) { @standing.push_unique(version) }
  @heard = proof_only(@heard + [version])
}

pub fn Register.replaced_by(self, role: Role) -> List<EntryId> { replaced_among(@standing, role) }

// Returns which of these a new version by somebody in this role replaces. An interviewer's leaves a
// supervisor's standing, so a correction can be disputed but can't be quietly undone.
pub fn replaced_among<T: Key + Copy + Owned>(versions: [Version<T>], role: Role) -> List<EntryId> {
  claim every id: EntryId {
    result.has(id) == any version in versions {
      version.stamp.id == id and (role == :supervisor or version.stamp.role == :interviewer)
    }
  }

  versions
    .filter(version => role == :supervisor or version.stamp.role == :interviewer)
    .map(version => version.stamp.id)
}

// Says whether these versions read as blank, as agreed or as a dispute between all of them.
pub spec fn is_reading_of<T: Key + Copy + Owned>(
  reading: Reading<T>,
  standing: [Version<T>],
) -> Bool {
  match reading {
    :blank => standing.is_empty()
    :agreed(value) => not standing.is_empty()
      and every version in standing { version.value == value }
    :disputed(versions) => is_permutation(versions, standing) and any a in standing {
      any b in standing { a.value != b.value }
    }
  }
}

pub fn Register.reading(self) -> Reading<T> {
  claim is_reading_of(result, @standing)

  reading_of(@standing)
}

pub fn reading_of<T: Key + Copy + Owned>(versions: [Version<T>]) -> Reading<T> {
  claim is_reading_of(result, versions)

  first = versions.first() else return :blank
  if versions.all(version => version.value == first.value) { return :agreed(first.value) }
  :disputed(versions.sorted_by(version => version.stamp.id))
}

// Copies that have heard the same versions keep the same ones, whatever the order and the repeats.
pub proof fn copies_agree<T: Key + Copy + Owned>(a: Register<T>, b: Register<T>) {
  require every version: Version<T> { a.heard.has(version) == b.heard.has(version) }
  claim every version: Version<T> { a.standing.has(version) == b.standing.has(version) }
}
