// What the readings say about where a mistake was made. A wrong solution passes its error on to
// everything that's made from it. So a passing reading vouches for all of a solution's ancestors,
// and failures on separate branches point to the parent that they share.
import ./bench { Bench, stock }

pub type Verdict = unread | passed | failed

pub table Cause | advice: Str {
  own_reading   | "Its reading failed. Read it again, or reject it."
  shared_parent | "Solutions made separately from it have failed, and none has passed. Read it, or reject it."
  contradicted  | "Its reading failed, but something made from it passed. Read both again."
}

pub data Suspect {
  solution: Size,
  cause: Cause,
  explains: List<Size>,       // the solutions whose failed readings this would account for
  not_ruled_out: List<Size>,  // ancestors that could be at fault instead, nearest first
}

// A solution in doubt is neither drawn from by a plan nor used as a standard. Only a person rejects
// one, since a later reading may clear it.
pub data Diagnosis { suspects: List<Suspect>, in_doubt: List<Bool> }

// What the readings of a solution and of everything made from it come to.
data Evidence { has_pass: Bool = false, failing_branches: Int = 0 }

pub fn diagnose(bench: Bench, verdicts: [Verdict]) -> Diagnosis {
  require verdicts.size == bench.solutions.size

  evidence = gather(bench, verdicts)
  causes = List.filled_by(verdicts.size, number => cause_of(verdicts[number], evidence[number]))
  failures = bench.numbers().filter(number => verdicts[number] is :failed)

  var suspects = List<Suspect>(), in_doubt = List<Bool>()
  for number, solution in bench.solutions {
    ancestors = bench.ancestors(number)

    // Nothing can be remade without the stock, so it's only set aside for a reading of its own.
    is_doubted = if number == stock {
      verdicts[number] is :failed
    } else {
      causes[number] is not none
    }

    in_doubt.push(is_doubted or ancestors.any(ancestor => in_doubt[ancestor]))

    cause = causes[number] else continue
    if solution.is_rejected or ancestors.any(ancestor => causes[ancestor] is not none) { continue }
    suspects.push(Suspect {
      solution: number,
      cause,
      explains: failures.filter(failed => failed == number or bench.ancestors(failed).has(number)),
      not_ruled_out: ancestors.filter(ancestor => not evidence[ancestor].has_pass),
    })
  }

  Diagnosis { suspects, in_doubt }
}

// A rejected solution vouches for nothing. Its failure still counts, or remaking it again and again
// would never lead to a bad parent.
fn gather(bench: Bench, verdicts: [Verdict]) -> List<Evidence> {
  var evidence = List.filled(verdicts.size, Evidence {})
  for number, solution in reverse bench.solutions {
    if verdicts[number] is :passed and not solution.is_rejected { evidence[number].has_pass = true }
    source = solution.made_by?.source else continue
    if evidence[number].has_pass { evidence[source].has_pass = true }
    if verdicts[number] is :failed or evidence[number].failing_branches > 0 {
      evidence[source].failing_branches += 1
    }
  }

  evidence
}

fn cause_of(verdict: Verdict, evidence: Evidence) -> Cause? {
  if verdict is :failed {
    return if evidence.has_pass { :contradicted } else { :own_reading }
  }

  if evidence.failing_branches >= 2 and not evidence.has_pass { :shared_parent } else { none }
}
