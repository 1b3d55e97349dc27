// Inspects every combination, and sums up what it finds.
//
// Two passes, in survey_first_pass and survey_left_open, fill in a history for each button and a
// log of sightings. The proof follows the same path. Each pass claims that the histories are right
// (`are_histories`), and that the log has nothing made up and nothing missing (survey_log). Then
// one lemma carries the histories over to the findings (survey_reach), and another the log. The
// terms of the final claims are in survey_claims.
import ./conditions { Combination }
import ./dialog_exits
import ./families { number_families }
import ./findings { Finding, Problem, Sighting }
import ./gathering { Entry, Gathering, are_alike }
import ./inspect { shows_trap, strands_in }
import ./left_open as left_open_dialogs
import ./movement { Movement }
import ./outlook { is_part_of }
import ./press_counts { PressCount, is_over_budget }
import ./routes { Routes }
import ./scene { Scene, is_shown }
import ./screen { Screen }
import ./statuses {
  History, Status, are_histories, comes_to_front, is_cut_off, is_cut_off_inside, is_reached_inside,
  is_shown_left_open, lists_unreachable, unreachable_in,
}
import ./traps
import ./vanishing

part survey_claims, survey_first_pass, survey_left_open, survey_log, survey_reach

pub data Survey {
  findings: List<Finding>,
  press_counts: List<PressCount>,
  behavior: ProofOnly<Behavior>,
}

spec fn includes(found: [Finding], others: [Finding]) -> Bool {
  every finding in others { found.has(finding) }
}

fn merge_by_line(
  screen: Screen,
  first: [Finding],
  second: [Finding],
  third: [Finding],
) -> List<Finding> {
  claim includes(result, first) and includes(result, second) and includes(result, third)
  claim every finding in result {
    first.has(finding) or second.has(finding) or third.has(finding)
  }

  (first + second + third).sorted_by(finding => finding.example.problem.line(screen))
}

// This is a lemma because the same step takes too long a search inside `survey`.
proof fn merged_findings_hold(
  found: [Finding],
  cut_off: [Finding],
  sighted: [Finding],
  lost: [Finding],
  behavior: Behavior,
) {
  require every finding in found {
    cut_off.has(finding) or sighted.has(finding) or lost.has(finding)
  }

  require every finding in cut_off { is_true(finding, behavior) }
  require every finding in sighted { is_true(finding, behavior) }
  require every finding in lost { finding.example.problem is :vanishes(_, _) }
  claim every finding in found { is_true(finding, behavior) }
}

pub fn survey(screen: Screen, combinations: [Combination]) -> Survey {
  claim identical(result.behavior.screen, screen) and result.behavior.combinations == combinations
  claim every index, combination in combinations {
    result.behavior.graphs[index] == movement.derive(Scene(screen, combination))
  }

  claim left_open_dialogs.lists_left_open(
    result.behavior.left_open, screen, combinations, result.behavior.graphs, screen.layers.size,
  )
  claim counts_all(screen, result.press_counts, result.behavior.graphs)
  claim every finding in result.findings { is_true(finding, result.behavior) }

  // Nothing of these kinds is missed, so a clean report rules them out.
  claim reports_every_unreachable(result.findings, result.behavior)
  claim reports_every_trap(result.findings, result.behavior.graphs)
  claim reports_every_trap_left_open(result.findings, result.behavior)
  claim reports_every_excess(result.findings, result.press_counts, result.behavior.graphs)

  var tally = inspect_all(screen, combinations)
  spec first_pass = tally

  // Which dialogs are left open depends on the other combinations, so they take a second pass.
  families = number_families(screen, combinations)
  left_open = left_open_dialogs.find(screen, combinations, families, tally.histories, tally.graphs)
  proof left_open_dialogs.none_is_in_front(left_open, screen, combinations, tally.graphs)
  check_all_left_open(
    screen,
    combinations,
    left_open,
    edit tally.histories,
    edit tally.seen,
    tally.graphs,
  )
  proof first_pass_is_kept(first_pass, tally.seen.log)

  cut_off = out_of_reach(screen, tally.histories)
  sighted = tally.seen.findings()
  lost = vanishing.find(screen, combinations, families, tally.histories)
  found = merge_by_line(screen, cut_off, sighted, lost)

  spec behavior = Behavior { screen, combinations, graphs: tally.graphs, left_open }
  proof reach_findings_hold(cut_off, found, tally.histories, behavior)
  proof logged_findings_hold(sighted, found, tally, behavior)
  proof merged_findings_hold(found, cut_off, sighted, lost, behavior)
  Survey { findings: found, press_counts: tally.counts, behavior: proof_only(behavior) }
}
