// The folder that a plan is kept in. survey.json has what was entered, and plan.txt is made from
// it.
import io
import ./plan { Plan }
import ./report
import ./survey { Survey }
import ./units { Units }

pub data Unusable { message: LogLine }

// Makes the folder if it's missing, and keeps other runs out of it until the result is dropped.
pub fn reserve(folder: Path) -> io.Lock {
  io.make_folders(folder) catch e { fail Unusable { message: "can't make the folder: {e}" } }
  io.lock("{folder}/", 0s) catch e {
    if e.reason is :busy {
      fail Unusable { message: "that plan is already open somewhere else" }
    }

    fail Unusable { message: "can't use the folder: {e}" }
  }
}

// Returns the folder's survey, or a new one if it has none.
pub fn load(folder: Path, units: Units?) -> Survey {
  saved = read_survey(folder) catch e {
    message: LogLine = match e {
      io.Error(error) => "can't read the plan: {error}"
      survey.Damaged(damaged) => "survey.json is damaged, so it was left alone: {damaged.why}"
      Unusable(unusable) => unusable.message
    }

    fail Unusable { message }
  }

  paced = saved else return Survey.new(units else :m)
  wanted = units else return paced
  if wanted == paced.units { return paced }

  // A typed 3 would become another length, so the units are settled by the first leg.
  if paced != Survey.new(paced.units) {
    fail Unusable { message: "that plan was measured with --units {paced.units.name}" }
  }

  Survey.new(wanted)
}

fn read_survey(folder: Path) -> Survey? {
  bytes = io.read("{folder}/survey.json") catch io.Error { reason: :missing, .. } {
    if io.exists("{folder}/plan.txt") {
      fail Unusable {
        message: "that folder has a plan.txt but no survey.json, so it was left alone",
      }
    }

    return none
  }

  Survey.from_json(bytes)
}

// Returns what the folder may hold if `load` gave this survey, since an empty one's units can
// change.
pub fn loaded_from(paced: Survey) -> List<Survey> {
  if paced == Survey.new(paced.units) { Units.all.map(units => Survey.new(units)) } else { [paced] }
}

// `ours` has the surveys that this run may have left in the folder, and starts as `loaded_from`
// gives it. There can be two later on, since a save that fails may still have been written.
pub fn save(folder: Path, shown: Plan, edit ours: List<Survey>) {
  claim before io.save(_, _) { read_own_survey returned _ }

  found = read_own_survey(folder, copy ours + [shown.paced])
  ours = [found else shown.paced, shown.paced]

  // The survey goes first, since the plan can be made again from it.
  io.save("{folder}/survey.json", shown.paced.to_json()) catch e {
    fail Unusable { message: "{e}" }
  }

  ours = [shown.paced]
  io.save("{folder}/plan.txt", report.text(shown)) catch e { fail Unusable { message: "{e}" } }
}

// Says whether neither file has gone. It fails as a save would if the survey is someone else's.
pub fn has_both_files(folder: Path, ours: [Survey]) -> Bool {
  read_own_survey(folder, ours) is not none and (io.exists("{folder}/plan.txt") catch _ { false })
}

// Fails if the folder's survey is someone else's. The lock only keeps out other runs, and not an
// editor or a backup that's being restored.
fn read_own_survey(folder: Path, ours: [Survey]) -> Survey? {
  bytes = io.read("{folder}/survey.json") catch e {
    if e.reason is :missing { return none }
    fail Unusable { message: "{e}" }
  }

  found: Survey? = Survey.from_json(bytes) catch _ { none }
  if found is some(paced) and ours.has(paced) { return paced }
  fail Unusable { message: "survey.json was changed by something else, so it was left alone" }
}
