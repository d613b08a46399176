// Checks and lists the grounds on which a case could be appealed.
import ./appeal_rules
import ./case { Appeal, Case, Finding, Ground }
import ./problem { Problem }
import ./validity

// The disputed findings that none of the listed grounds names. Each is a ground by itself.
fn unnamed_disputes(findings: [Finding], listed: [Ground]) -> List<Finding> {
  named = Set.of(listed.flat_map(ground => ground.findings))
  findings.filter(finding => finding.disputed and not named.has(finding.id))
}

fn finding_ids(findings: [Finding]) -> Set<Text> {
  claim every id: Text {
    result.has(id) == any finding in findings { finding.id == id }
  }

  Set.of(findings.map(finding => Text(finding.id)))
}

pub fn check(case: Case) {
  claim never panics
  claim succeeds == validity.has_valid_appeal(case)

  appeal = case.appeal else return
  listed = finding_ids(case.findings)
  disputed = finding_ids(case.findings.filter(finding => finding.disputed))
  by_themselves = finding_ids(unnamed_disputes(case.findings, appeal.grounds))

  var seen = Set<Text>()
  for at, ground in appeal.grounds {
    invariant every done in 0..at { validity.is_valid_ground(case, appeal.grounds[done]) }

    if not seen.add(ground.id) { fail Problem.duplicate("ground", ground.id) }
    if ground.findings.is_empty() { fail Problem.empty_ground(ground.id) }
    for id in ground.findings {
      if not listed.has(id) { fail Problem.unknown("finding", id, ground.id) }
      if not disputed.has(id) { fail Problem.not_disputed(id, ground.id) }
    }

    if by_themselves.has(ground.id) { fail Problem.ground_id_taken(ground.id) }
  }
}

// The listed grounds, and then the findings that are grounds by themselves.
pub fn all(case: Case) -> List<Ground> {
  claim never panics
  claim result == appeal_rules.offered(case)

  listed = (case.appeal else Appeal {}).grounds
  listed + unnamed_disputes(case.findings, listed)
    .map(finding => Ground { id: finding.id, findings: [finding.id] })
}
