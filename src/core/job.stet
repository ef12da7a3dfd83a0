// A job is one proposed test, from its plan to its result.
import json { Json }
import server/store
import ../words { Name, Title }

// In whatever unit the board likes, such as hours or dollars.
pub type Cost = Int where 1 <= it <= 1_000_000_000_000

pub type Causes = List<Name>
  where not it.is_empty() and has_no_repeats(it), "must name at least one cause, and none twice"

pub type Parts = List<Name>
  where it.size <= 20 and has_no_repeats(it), "must name at most 20 parts, and none twice"

fn has_no_repeats(names: [Name]) -> Bool { Set.of(names).size == names.size }

pub data Plan {
  title: Title,
  cost: Cost,
  causes: Causes,
  needs_intact: Parts = [],
  destroys: Parts = [],
}

pub Plan is Json

pub type Job { pub readonly name: Name, pub readonly plan: Plan }
pub Job is store.Row

pub fn Job.new(take name: Name, take plan: Plan) -> Job { Job { name, plan } }

pub fn Job.amend(edit self, take plan: Plan) { @plan = plan }
