// Puts a survey into words.
import ./loops
import ./plan { RoomId }
import ./survey { Survey }

pub type Topic =
  | passage
  | behind_private
  | home_behind
  | buried
  | out_of_reach
  | closed_service
  | best_connected
  | circular_walk(loops.Kind)
  | alike

pub table label(topic: Topic) -> Str {
  :passage                         => "Passage"
  :behind_private                  => "Behind private space"
  :home_behind                     => "Home behind private space"
  :buried                          => "Buried"
  :out_of_reach                    => "Out of reach"
  :closed_service                  => "No way in (service)"
  :best_connected                  => "Best connected"
  :circular_walk(:for_all)         => "Loop"
  :circular_walk(:through_private) => "Private loop"
  :circular_walk(:for_staff)       => "Staff loop"
  :alike                           => "Alike"
}

pub data Finding { topic: Topic, text: Text }

// Returns what an architect should know about a panel, with the most serious first.
pub fn findings(survey: Survey) -> List<Finding> {
  var found = List<Finding>()
  for passage in survey.passages {
    found.push(Finding {
      topic: :passage,
      text: "{survey.name(passage.room)} is the only way to {names(survey, passage.cuts_off)}",
    })
  }

  found += listing(survey, :behind_private, survey.behind_private)
  found += listing(survey, :home_behind, survey.homes_behind_private)
  for room in survey.buried() {
    found.push(Finding {
      topic: :buried,
      text: "{survey.name(room)} is {survey.depth(room).with_noun("door", "doors")} deep",
    })
  }

  // A kitchen that residents can't enter is no fault, so it mustn't hide a garden that they can't.
  unreached = survey.out_of_reach()
  listed = survey.access.plan.rooms
  found += listing(
    survey,
    :out_of_reach,
    unreached.filter(room => listed[room].privacy != :service),
  )
  found += listing(
    survey,
    :closed_service,
    unreached.filter(room => listed[room].privacy == :service),
  )
  best = survey.connection.best_rooms()
  if best.first() is some(room) and survey.connection.mean_doors(room) is some(mean) {
    found.push(Finding {
      topic: :best_connected,
      text: "{names(survey, best)} ({mean.to_fixed(1)} doors from the rest, on average)",
    })
  }

  for loops.Loop { rooms, kind } in survey.loops {
    found.push(Finding {
      topic: :circular_walk(kind),
      text: (rooms + [rooms[0]]).map(room => survey.name(room)).join(" - "),
    })
  }

  for homes in survey.alike_homes() { found += listing(survey, :alike, homes) }

  found
}

// Lists each panel's rows, with the start at the bottom, and then its findings.
pub fn text(title: Str, surveys: [Survey]) -> Text {
  var report = "{title}\n"
  for survey in surveys {
    report.add("\n{survey.access.viewer.title}, from {survey.name(survey.start)}\n")
    for depth, row in reverse survey.rows() {
      counted = row.map(room => survey.counted_name(room)).join(", ")
      report.add("{"{depth}".pad_start(4)}  {counted}\n")
    }

    for finding in findings(survey) { report.add("  {label(finding.topic)}: {finding.text}\n") }
  }

  report
}

// Returns a finding that names the rooms, if there are any.
fn listing(survey: Survey, topic: Topic, rooms: [RoomId]) -> List<Finding> {
  if rooms.is_empty() { [] } else { [Finding { topic, text: names(survey, rooms) }] }
}

fn names(survey: Survey, rooms: [RoomId]) -> Text {
  rooms.map(room => survey.name(room)).join(", ")
}
