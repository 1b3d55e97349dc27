// Gathers the sightings of each problem, from all the combinations, into one finding.
import ./findings { Finding, Problem, Sighting }

// A trap's buttons come and go with the conditions. Traps with the same first button count as one,
// or else ten conditions could turn one mistake into a thousand findings.
fn identity(problem: Problem) -> Problem {
  claim is_identity(result, problem)

  if problem is :trap(buttons) { :trap([buttons[0]]) } else { problem }
}

spec fn is_identity(key: Problem, problem: Problem) -> Bool {
  if problem is :trap(buttons) {
    key is :trap(first) and first.size == 1 and buttons.first() == first[0]
  } else {
    key == problem
  }
}

pub spec fn are_alike(one: Problem, other: Problem) -> Bool {
  if one is :trap(buttons) {
    other is :trap(others) and others.size > 0 and buttons.first() == others[0]
  } else {
    one == other
  }
}

pub data Entry { combination: Size, sighting: Sighting }

// Its example was seen in its first combination, and its problem in all of them.
pub spec fn comes_from(finding: Finding, log: [Entry]) -> Bool {
  finding.combinations.first() is some(first)
    and (any entry in log {
      entry.combination == first and entry.sighting == finding.example
    })
    and every combination in finding.combinations {
      any entry in log {
        entry.combination == combination
          and are_alike(entry.sighting.problem, finding.example.problem)
      }
    }
}

pub spec fn covers(finding: Finding, entry: Entry) -> Bool {
  are_alike(entry.sighting.problem, finding.example.problem)
    and finding.combinations.has(entry.combination)
}

pub type Gathering { seen: Map<Problem, Finding>, pub readonly log: ProofOnly<List<Entry>> }
  claim every key, finding in @seen {
    is_identity(key, finding.example.problem) and comes_from(finding, @log)
  }
  claim every entry in @log {
    any _, finding in @seen { covers(finding, entry) }
  }

pub fn Gathering.new() -> Gathering {
  claim result.log.size == 0

  Gathering { seen: Map(), log: proof_only([]) }
}

fn Gathering.record(edit self, example: Sighting, combination: Size) {
  claim @log == old @log + [Entry { combination, sighting: example }]

  edit finding =
    @seen.get_or_insert(identity(example.problem), Finding { example, combinations: [] })
  if finding.combinations.last() != combination { finding.combinations.push(combination) }
  @log = proof_only(@log + [Entry { combination, sighting: example }])
}

pub fn Gathering.record_all(edit self, sightings: [Sighting], combination: Size) {
  claim @log == old @log + sightings.map(sighting => Entry { combination, sighting })

  for next in sightings { @record(next, combination) }
}

// Nothing is made up, and nothing is dropped.
pub spec fn sums_up(found: [Finding], log: [Entry]) -> Bool {
  (every finding in found { comes_from(finding, log) }) and every entry in log {
    any finding in found { covers(finding, entry) }
  }
}

pub fn Gathering.findings(self) -> List<Finding> {
  claim sums_up(result, @log)

  @seen.values()
}
