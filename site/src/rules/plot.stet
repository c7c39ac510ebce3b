// Where the steps go on a chart that has time there along it, and price up it.
import ./steps { Extra, Step, extra_at }

pub data Plot { least_minutes: Int, most_minutes: Int, lowest_price: Int, highest_price: Int }

// A place on the chart, in percentages of its width and height.
pub data Point { left: F64, top: F64 }

pub fn Plot.around(steps: [Step]) -> Plot? {
  (minutes, prices) = (steps.map(it => it.minutes), steps.map(it => it.price))
  Plot {
    least_minutes: try minutes.min(),
    most_minutes: try minutes.max(),
    lowest_price: try prices.min(),
    highest_price: try prices.max(),
  }
}

pub fn Plot.point(self, step: Step) -> Point {
  Point {
    left: percent(step.minutes, @least_minutes, @most_minutes),
    top: 100.0 - percent(step.price, @lowest_price, @highest_price),
  }
}

fn percent(value: Int, low: Int, high: Int) -> F64 {
  if low == high { 50.0 } else { F64(value - low) * 100.0 / F64(high - low) }
}

// The steps that are far enough apart for their labels not to touch, even on a phone.
pub fn Plot.labeled(self, steps: [Step]) -> List<Step> {
  var labeled = List<Step>()
  for step in steps {
    if labeled.last() is some(before) {
      (from, to) = (@point(before), @point(step))
      if to.left - from.left < 22.0 and from.top - to.top < 11.0 { continue }
    }

    labeled.push(step)
  }

  labeled
}

// The positions of the steps whose extra time costs the fewest dollars an hour.
pub fn bargains(steps: [Step]) -> List<Int> {
  rates = List.filled_by(steps.size, at => extra_at(steps, at)?.dollars_an_hour())
  lowest = rates.filter_map(rate => rate).min() else return []
  List.filled_by(steps.size, at => at).filter(at => rates[at] == lowest)
}
