// Picks things out of a run's debrief. A test fails if there isn't just one of what it asks for.

import /firing { Run, describe_finding }
import ../causes { Cause }
import ../findings { Finding, Link }
import ../shortages { Supply }

pub fn only_finding(run: Run, supply: Supply) -> Finding {
  findings = run.debrief().filter(finding => finding.shortage.supply == supply)
  [finding] = findings else panic("{findings.size} findings")
  finding
}

pub fn only_link(run: Run, cause: Cause) -> Link {
  links = run.debrief().flat_map(finding => finding.links.filter(link => link.cause == cause))
  [link] = links else panic("{links.size} links")
  link
}

// What's blamed for all the shortages of a supply, if there are any.
pub fn causes_of(run: Run, supply: Supply) -> List<Cause> {
  findings = run.debrief().filter(finding => finding.shortage.supply == supply)
  findings.flat_map(finding => finding.links.map(link => link.cause))
}

// The lines that follow a finding's summary, without their indent. Its links come last.
pub fn lines_of(finding: Finding) -> List<Text> {
  text = describe_finding(finding)
  text.lines()[1..].map(line => "{line.strip_prefix("  ") else panic("no indent")}")
}

// The words of the link about a cause.
pub fn line_about(run: Run, cause: Cause) -> Text {
  finding = only_finding(run, cause.supply)
  at = finding.links.find(only_link(run, cause)) else never
  lines_of(finding).last_items(finding.links.size)[at]
}
