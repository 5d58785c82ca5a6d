// What the readings say about where a mistake was made. A wrong solution passes its error on to
// everything that's made from it. So a passing reading vouches for all of a solution's ancestors,
// and failures on separate branches point to the parent that they share.
import ./bench { Bench, stock }
import ./bench_rules { comes_from }

pub type Verdict = unread | passed | failed

pub table Cause | advice: Str {
  own_reading   | "Its reading failed. Read it again, or reject it."
  shared_parent | "Solutions made separately from it have failed, and none has passed. Read it, or reject it."
  contradicted  | "Its reading failed, but something made from it passed. Read both again."
}

pub data Suspect {
  solution: Size,
  cause: Cause,
  explains: List<Size>,       // the solutions whose failed readings this would account for
  not_ruled_out: List<Size>,  // ancestors that could be at fault instead, nearest first
}

// A solution in doubt is neither drawn from by a plan nor used as a standard. Only a person rejects
// one, since a later reading may clear it.
pub data Diagnosis { suspects: List<Suspect>, in_doubt: List<Bool> }

// What the readings of a solution and of everything made from it come to.
data Evidence { has_pass: Bool = false, failing_branches: Int = 0 }

// The solution's own reading failed, or that of one which it comes from.
pub spec fn inherits_failure(bench: Bench, verdicts: [Verdict], number: Size) -> Bool {
  any other, verdict in verdicts {
    verdict is :failed and comes_from(bench.solutions, number, other)
  }
}

pub fn diagnose(bench: Bench, verdicts: [Verdict]) -> Diagnosis {
  require verdicts.size == bench.solutions.size
  claim result.in_doubt.size == bench.solutions.size

  // A failure puts everything that comes from it in doubt.
  claim every number, is_doubted in result.in_doubt {
    if inherits_failure(bench, verdicts, number) { is_doubted }
  }

  // Nothing else can put a solution that has passed in doubt.
  claim every number, is_doubted in result.in_doubt {
    if is_doubted and verdicts[number] is :passed and not bench.solutions[number].is_rejected {
      inherits_failure(bench, verdicts, number)
    }
  }

  // Whatever is in doubt has advice that can settle it.
  claim every number, is_doubted in result.in_doubt {
    if is_doubted and not bench.solutions[number].is_rejected {
      any suspect in result.suspects {
        comes_from(bench.solutions, number, suspect.solution) and result.in_doubt[suspect.solution]
      }
    }
  }

  evidence = gather(bench, verdicts)
  causes = List.filled_by(verdicts.size, number => cause_of(verdicts[number], evidence[number]))
  failures = bench.numbers().filter(number => verdicts[number] is :failed)

  var suspects = List<Suspect>(), in_doubt = List<Bool>()
  for number, solution in bench.solutions {
    invariant every earlier, is_doubted in in_doubt {
      if is_doubted and evidence[earlier].has_pass { inherits_failure(bench, verdicts, earlier) }
    }

    invariant every suspect in suspects { suspect.solution < number }

    ancestors = bench.ancestors(number)

    // Nothing can be remade without the stock, so it's only set aside for a reading of its own.
    is_doubted = if number == stock {
      verdicts[number] is :failed
    } else {
      causes[number] is not none
    }

    inherits_doubt = solution.made_by is some(transfer) and in_doubt[transfer.source]
    in_doubt.push(is_doubted or inherits_doubt)

    cause = causes[number] else continue
    if solution.is_rejected or inherits_doubt { continue }
    suspects.push(Suspect {
      solution: number,
      cause,
      explains: failures.filter(failed => failed == number or bench.ancestors(failed).has(number)),
      not_ruled_out: ancestors.filter(ancestor => not evidence[ancestor].has_pass),
    })
  }

  Diagnosis { suspects, in_doubt }
}

// A rejected solution vouches for nothing. Its failure still counts, or remaking it again and again
// would never lead to a bad parent.
fn gather(bench: Bench, verdicts: [Verdict]) -> List<Evidence> {
  require verdicts.size == bench.solutions.size
  claim result.size == verdicts.size
  claim every number, solution in bench.solutions {
    if verdicts[number] is :passed and not solution.is_rejected { result[number].has_pass }
  }

  claim passes_reach_sources(bench, result, 0)

  var evidence = List.filled(verdicts.size, Evidence {})
  for number, solution in reverse bench.solutions {
    if verdicts[number] is :passed and not solution.is_rejected { evidence[number].has_pass = true }
    source = solution.made_by?.source else continue
    if evidence[number].has_pass { evidence[source].has_pass = true }
    if verdicts[number] is :failed or evidence[number].failing_branches > 0 {
      evidence[source].failing_branches += 1
    }
  }

  evidence
}

// From solution `first` on, each pass has been handed to the solution's source.
spec fn passes_reach_sources(bench: Bench, evidence: [Evidence], first: Size) -> Bool {
  evidence.size == bench.solutions.size and every number in first..evidence.size {
    if evidence[number].has_pass and bench.solutions[number].made_by is some(transfer) {
      evidence[transfer.source].has_pass
    }
  }
}

fn cause_of(verdict: Verdict, evidence: Evidence) -> Cause? {
  if verdict is :failed {
    return if evidence.has_pass { :contradicted } else { :own_reading }
  }

  if evidence.failing_branches >= 2 and not evidence.has_pass { :shared_parent } else { none }
}
