// With few heights, ties are common. A deck has none, but a House doesn't rely on that.
type FewHeights = Int where 1 <= it <= 12
type FewOwners = Int where 0 <= it <= 3
data Play { height: FewHeights, owner: FewOwners }

fn Play.mark(self) -> Mark { Mark { height: @height, owner: @owner } }

fn mark_at(height: Height) -> Mark { Mark { height, owner: 0 } }

fn house_after(played: [Height]) -> House {
  var house = House()
  for height in played { _ = house.play(mark_at(height)) }
  house
}

fn heights(marks: [Mark]) -> Text { marks.map(mark => "{mark.height}").join(" ") }

fn House.sketch(self) -> Text { @frames.map(frame => heights(frame)).join(" / ") }

test "a mark with nothing taller tops the first frame" {
  var house = house_after([30, 40])
  expect heights(house.play(mark_at(50))) == "50"
  expect house.sketch() == "30 40 50"
}

test "a chain runs until a mark finds nothing taller" {
  var house = house_after([30, 50, 70, 40])
  expect house.sketch() == "30 40 70 / 50"
  expect heights(house.play(mark_at(60))) == "60 70"
  expect house.sketch() == "30 40 60 / 50 70"
  expect heights(house.play(mark_at(35))) == "35 40 50"
  expect house.sketch() == "30 35 60 / 40 70 / 50"
}

// The spec's words, on frames that are kept in no order.
fn play_on_model(edit frames: List<List<Height>>, played: Height) -> List<Height> {
  var moving = played, moved: List<Height> = [played]
  for edit frame in frames {
    frame.push(moving)
    bumped = frame.filter(height => height > moving).min() else return moved
    _ = frame.remove(frame.find(bumped) else panic("it was just found"))
    moving = bumped
    moved.push(bumped)
  }

  frames.push([moving])
  moved
}

test "a house agrees with a plain model" (plays: List<Play>) {
  var house = House(), model = List<List<Height>>()
  for play in plays {
    expect house.play(play.mark()).map(mark => mark.height)
      == play_on_model(edit model, play.height)
    expect house.frames.map(frame => frame.map(mark => mark.height))
      == model.map(frame => frame.sorted())
    expect house.frames.map(frame => -frame.size).is_sorted()
  }
}

test "an eraser can start on any frame that's fuller than the next" {
  var house = house_after([30, 50, 70, 40, 60, 35, 55])
  expect house.sketch() == "30 35 55 / 40 60 / 50 70"
  expect house.erasable_frames() == [0, 2]
  expect heights(house.erase(0)) == "55"
  expect house.sketch() == "30 35 / 40 60 / 50 70"
  expect heights(house.erase(2)) == "35 60 70"
  expect house.sketch() == "30 60 / 40 70 / 50"
}

expect not House().can_erase(0)

test "erasing where each chain ended undoes the plays one by one" (plays: List<Play>) {
  var house = House(), past = List<(House, Chain)>()
  for play in plays {
    before = house
    past.push((before, house.play(play.mark())))
  }

  for (before, chain) in reverse past {
    expect house.erase(chain.size - 1) == chain
    expect house == before
  }
}

test "playing an erased mark again undoes the eraser" (plays: List<Play>) {
  var house = House()
  for play in plays { _ = house.play(play.mark()) }

  before = house
  for end in 0..before.frames.size {
    if not house.can_erase(end) { continue }
    chain = house.erase(end)
    expect house.play(chain[0]) == chain
    expect house == before
  }
}
