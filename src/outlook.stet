// Which buttons a viewer can't get stuck on, found by searching backward from the ways out.
import ./movement { Movement }
import ./screen { Press }

// Every key on every one of these buttons leaves the highlight among them.
pub spec fn has_no_exit(movement: Movement, buttons: [Size]) -> Bool {
  every from in buttons {
    every press: Press { movement.step(from, press) is some(to) and buttons.has(to) }
  }
}

pub spec fn is_part_of(some_buttons: [Size], buttons: [Size]) -> Bool {
  every button in some_buttons { buttons.has(button) }
}

// Each button that's listed for another has a key which leads to it.
spec fn are_sources(movement: Movement, sources: [List<Size>]) -> Bool {
  sources.size == movement.moves.size and every to, froms in sources {
    every from in froms {
      from < sources.size and any press: Press { movement.step(from, press) == to }
    }
  }
}

spec fn is_listed(sources: [List<Size>], from: Size, to: Size?) -> Bool {
  if to is some(other) {
    other < sources.size and (other == from or sources[other].has(from))
  }
}

spec fn lists_all_before(movement: Movement, sources: [List<Size>], end: Int) -> Bool {
  every from in 0..end {
    every press: Press { is_listed(sources, from, movement.step(from, press)) }
  }
}

// Lists, for each button, the others that have a key which leads to it.
fn find_sources(movement: Movement) -> List<List<Size>> {
  claim are_sources(movement, result) and lists_all_before(movement, result, result.size)

  var sources = List.filled(movement.moves.size, List<Size>())
  for from in 0..movement.moves.size {
    for tried, press in Press.all {
      invariant every earlier: Press {
        if Int(earlier) < tried { is_listed(sources, from, movement.step(from, earlier)) }
      }

      if movement.next_skipping_dialogs(from, press) is some(to) and to != from {
        sources[to].push(from)
      }
    }
  }

  sources
}

spec fn all_settled(is_settled: [Bool], buttons: [Size]) -> Bool {
  every button in buttons { is_settled.get(button) == true }
}

// A button is settled if some presses lead from it to one that was passed to `settle`.
pub type Outlook {
  pub readonly movement: read Movement,
  sources: List<List<Size>>,
  pub readonly is_settled: List<Bool>,
}
  claim @is_settled.size == @movement.moves.size and are_sources(@movement, @sources)
  claim lists_all_before(@movement, @sources, @sources.size)
  claim every to, froms in @sources {
    if @is_settled[to] { all_settled(@is_settled, froms) }
  }

pub fn Outlook.new(movement: Movement) -> Outlook {
  claim result.movement == movement
  claim every is_settled in result.is_settled { not is_settled }

  is_settled = List.filled(movement.moves.size, false)
  Outlook { movement, sources: find_sources(movement), is_settled }
}

// Settles `goal`, and every button that leads to it.
pub fn Outlook.settle(edit self, goal: Size) {
  claim @movement == old @movement and goal < @is_settled.size and @is_settled[goal]
  claim every button, was_settled in old @is_settled {
    if was_settled { @is_settled[button] }
  }

  claim every region: List<Size> {
    if has_no_exit(@movement, region) and not region.has(goal) {
      every button in region { @is_settled[button] == (old @is_settled)[button] }
    }
  }

  if @is_settled[goal] { return }

  @is_settled[goal] = true
  var waiting: List<Size> = [goal]
  while waiting.pop() is some(to) {
    invariant all_settled(@is_settled, waiting)

    // Only the buttons that are waiting still have sources to settle.
    invariant every button, froms in @sources {
      if @is_settled[button] { waiting.has(button) or all_settled(@is_settled, froms) }
    }

    // Going backward from outside a region that has no exit never leads into it.
    invariant every region: List<Size> {
      if has_no_exit(@movement, region) and not region.has(goal) {
        every button in region {
          @is_settled[button] == (old @is_settled)[button] and not waiting.has(button)
        }
      }
    }

    for done, from in @sources[to] {
      invariant all_settled(@is_settled, @sources[to][..done])
      invariant every button, froms in @sources {
        if @is_settled[button] {
          button == to or waiting.has(button) or all_settled(@is_settled, froms)
        }
      }

      if @is_settled[from] { continue }

      @is_settled[from] = true
      waiting.push(from)
    }
  }
}

spec fn leads_inside(movement: Movement, from: Size, inside: Set<Size>, tried: Int) -> Bool {
  every press: Press {
    if Int(press) < tried and movement.step(from, press) is some(to) { inside.has(to) }
  }
}

// Lists `first`, and all the buttons that it leads to, in order.
pub fn Outlook.region_from(self, first: Size) -> List<Size> {
  proved require first < @is_settled.size and not @is_settled[first]
  claim result.has(first)
  claim every from in result {
    from < @is_settled.size and not @is_settled[from] and every press: Press {
      if @movement.step(from, press) is some(to) { result.has(to) }
    }
  }

  claim every region: List<Size> {
    if has_no_exit(@movement, region) and region.has(first) { is_part_of(result, region) }
  }

  var inside = Set.of([first]), waiting: List<Size> = [first]
  while waiting.pop() is some(from) {
    invariant inside.has(first) and every button in waiting { inside.has(button) }
    invariant every button in inside { button < @is_settled.size and not @is_settled[button] }
    invariant every button in inside {
      waiting.has(button) or leads_inside(@movement, button, inside, Press.all.size)
    }

    invariant every region: List<Size> {
      if has_no_exit(@movement, region) and region.has(first) {
        every button in inside { region.has(button) }
      }
    }

    for tried, press in Press.all {
      invariant leads_inside(@movement, from, inside, tried)
      invariant every button in inside {
        button == from
          or waiting.has(button)
          or leads_inside(@movement, button, inside, Press.all.size)
      }

      to = @movement.next_skipping_dialogs(from, press) else continue
      if inside.has(to) { continue }

      inside.add(to)
      waiting.push(to)
    }
  }

  inside.keys().sorted()
}
