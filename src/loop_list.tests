import ./access { Viewer }
import ./generated { Estate, Terrace }
import ./model { View }
import ./survey { Survey }

test "with alike homes folded, both panels still have the same green and gray loops" (
  estate: Estate,
  terrace: Terrace,
) {
  plan = each(estate.plan(), terrace.plan())
  for start in 0..plan.rooms.size {
    panels = Viewer.all.map(
      viewer => Survey(plan, viewer, start, 4, is_folded: true).loops
        .filter(found => found.kind != :for_staff)
        .map(found => loops.doors_of(found.rooms).sorted())
        .sorted()
    )
    expect panels[0] == panels[1]
  }
}

test "folding adds no loop, and keeps those among the shown rooms, which are enough for them" (
  estate: Estate,
  terrace: Terrace,
  viewer: Viewer,
) {
  plan = each(estate.plan(), terrace.plan())
  for start in 0..plan.rooms.size {
    view = View(plan, viewer, start, 4, is_folded: true)
    whole = Survey(plan, viewer, start, 4).loops
    left = whole.filter(found => found.rooms.all(room => view.has_box(room)))
    folded = Survey(plan, viewer, start, 4, is_folded: true).loops
    expect folded.all(found => whole.has(found))
    expect folded.filter(found => left.has(found)) == left
    expect left.size == view.as_drawn().spare_doors()
  }
}

test "without any one loop through a home that's left out, a drawn door would lose its last" (
  terrace: Terrace,
  viewer: Viewer,
) {
  plan = terrace.plan()
  for start in 0..plan.rooms.size {
    view = View(plan, viewer, start, 4, is_folded: true)
    folded = Survey(plan, viewer, start, 4, is_folded: true).loops
    for at, found in folded {
      if found.rooms.all(room => view.has_box(room)) { continue }
      others = (folded[..at] + folded[at + 1..]).filter(
        other => found.kind == :for_staff or other.kind != :for_staff
      )
      expect view.as_drawn().doors.any(
        door => model.is_along(door, found.rooms)
          and not others.any(other => model.is_along(door, other.rooms))
      )
    }
  }
}
