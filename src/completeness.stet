// Says whether an interview is complete.
import ./household { Household, PersonId, Place }
import ./interview { Interview, Slot }
import ./namesakes { Namesakes }
import ./questionnaire { Questionnaire, Value, depends_on }
import ./register { Version }
import ./rules

part completeness_proofs

// An interview, with each member's namesakes and the verdict. A tablet works out an interview for
// every answer that's entered, so these are kept apart for the report.
pub type Assessment {
  pub readonly visit: Interview,
  pub readonly namesakes: List<Namesakes>,
  pub readonly is_complete: Bool,
}

pub fn assess(take visit: Interview) -> Assessment {
  claim identical(result.visit, old visit)
  claim result.namesakes.size == result.visit.members.size
  claim every line, own in result.namesakes {
    namesakes.are_namesakes_of(own, result.visit.members, line)
  }

  found = namesakes.find(visit.members)
  is_complete = visit.has_members()
    and visit.members.all(member => member.is_listed() != :undecided)
    and visit.slots.all(slot => is_settled(slot))
    and namesakes.are_none(found)
  Assessment { visit, namesakes: found, is_complete }
}

fn is_settled(slot: Slot) -> Bool {
  match slot.status() {
    :usable | :skipped_answer | :skipped | :blocked => true
    :gap => not slot.needs_supervisor
    :disputed => not slot.controls_path and not slot.is_required
    :unanswered | :held | :possible => false
  }
}
