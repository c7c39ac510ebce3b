import ./samples { a_day_there_and_dinner, january }
import ./steps { unbeaten }

fn eight_steps() -> List<Step> {
  unbeaten(january.choices(), a_day_there_and_dinner, :all_hours)
}

test "the steps run from the bottom left to the top right, and a lone one is in the middle" {
  eight = eight_steps()
  expect Plot.around(eight)?.point(eight[0]) == Point { left: 0.0, top: 100.0 }
  expect Plot.around(eight)?.point(eight[7]) == Point { left: 100.0, top: 0.0 }
  expect Plot.around(eight[..1])?.point(eight[0]) == Point { left: 50.0, top: 50.0 }
  expect Plot.around([]) is none
}

test "a step has no label if it's close to the last that has one" {
  eight = eight_steps()
  expect Plot.around(eight)?.labeled(eight).map(it => it.price)
    == [385, 389, 427, 431, 506, 527, 564]
}

test "the bargains are the steps with the lowest rate" {
  eight = eight_steps()
  expect bargains(eight) == [1, 3]
  expect bargains(eight[3..]) == [3]
  expect bargains(eight[..1]).is_empty() and bargains([]).is_empty()
}
