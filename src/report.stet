// Puts a survey into words.
import ./plan { RoomId }
import ./survey { Survey }

pub table Topic | label: Str {
  out_of_reach  | "Out of reach"
}

pub data Finding { topic: Topic, text: Text }

// Returns what an architect should know about a panel, with the most serious first.
pub fn findings(survey: Survey) -> List<Finding> {
  var found = List<Finding>()
  out_of_reach = survey.out_of_reach()
  if not out_of_reach.is_empty() {
    found.push(Finding { topic: :out_of_reach, text: names(survey, out_of_reach) })
  }

  found
}

// Lists each panel's rows, with the start at the bottom, and then its findings.
pub fn text(title: Str, surveys: [Survey]) -> Text {
  var report = "{title}\n"
  for survey in surveys {
    report.add("\n{survey.access.viewer.title}, from {survey.name(survey.start)}\n")
    for depth, row in reverse survey.rows() {
      report.add("{"{depth}".pad_start(4)}  {names(survey, row)}\n")
    }

    for finding in findings(survey) { report.add("  {finding.topic.label}: {finding.text}\n") }
  }

  report
}

fn names(survey: Survey, rooms: [RoomId]) -> Text {
  rooms.map(room => survey.name(room)).join(", ")
}
