import ./parser

fn inspect_text(text: Str, combination: [Bool] = []) -> Inspection {
  layout = parser.parse(text)
  scene = Scene(layout, combination)
  graph = movement.derive(scene)
  inspect(scene, Routes(graph))
}

test "a button that overlaps the only other one is unreachable" {
  found = inspect_text(`screen s { button a at 0,0 size 9x9 button b at 5,5 size 9x9 }`)
  expect found == Inspection { statuses: [:reached, :unreachable], sightings: [] }
}

test "a dialog that can't be closed is a trap, and nothing is blamed on what's behind it" {
  found = inspect_text(`
    screen s start b {
      button a at 0,0 size 9x9 up b
      dialog d back @stay { button b at 0,0 size 9x9 }
    }
    `)
  expect found.statuses == [:covered, :reached]
  expect found.sightings
    == [Sighting { problem: :trap([1]), route: Route { start: 1, presses: [] } }]
}

test "a start or an override is misaimed only while its target is hidden" {
  text =
    `screen s start b { condition on row r at 0,0 size 9x9 { button a up b button b when on } }`
  expect inspect_text(text, [true]).sightings.is_empty()

  found = inspect_text(text, [false])
  expect found.statuses == [:reached, :hidden_without_fallback]
  expect found.sightings.map(sighting => sighting.problem) is [:misaimed_start(0), :misaimed(key)]
    and key.layer == 0
}

test "the highlight is lost on an empty screen, or by closing a dialog over one" {
  expect inspect_text(`screen s {}`).sightings == [Sighting { problem: :nothing_to_highlight(0) }]
  expect inspect_text(`screen s { dialog d { button a at 0,0 size 9x9 } }`).sightings
    == [Sighting { problem: :nothing_to_highlight(0), route: Route { start: 0, presses: [:back] } }]
}

test "the presses to an empty layer end with the key that closes the dialog" {
  found = inspect_text(`
    screen s {
      dialog d back @stay { row r at 0,0 size 9x9 { button a button b ok @close } }
    }
    `)
  route = Route { start: 0, presses: [:right, :ok] }
  expect found.sightings == [Sighting { problem: :nothing_to_highlight(0), route }]
}
