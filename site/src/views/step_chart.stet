import ../finder
import ../rules/plot { Plot, Point, bargains }
import ../rules/steps { Step, extra_at }
import ../words

// A bargain is a long, flat stretch. The table has every figure, so screen readers skip the chart.
pub view StepChart(steps: List<Step>, own: Step?) {
  plot = Plot.around(if own is some(hers) { steps + [hers] } else { steps }) else return
  best = bargains(steps)

  <div class="chart" aria-hidden="true">
    <small class="up">"Price →"</small>
    <div class="frame">
      <div class="plot">
        <svg viewBox="0 0 100 100" preserveAspectRatio="none">
          for at in 1..steps.size {
            (from, to) = (plot.point(steps[at - 1]), plot.point(steps[at]))
            <line
              class.bargain={best.has(at)}
              x1={from.left}
              y1={from.top}
              x2={to.left}
              y2={to.top}
            />
          }
        </svg>
        for at, step in steps key at {
          <Spot
            at={plot.point(step)}
            class="dot"
            class.bargain={best.has(at)}
            data-tip={tip(step)}
          />
        }
        for step in plot.labeled(steps) key step.price {
          <Spot at={plot.point(step)} class="tag">{words.dollars(step.price)}</Spot>
        }
        if own is some(hers) {
          <Spot at={plot.point(hers)} class="ring" data-tip={tip(hers)}/>
        }
      </div>
    </div>
    <small class="along">
      <span>{words.duration(plot.least_minutes)}</span>
      <span>"{finder.weighing.counting.heading} →"</span>
      <span>{words.duration(plot.most_minutes)}</span>
    </small>
    <small class="legend">
      if best.first() is some(at) and extra_at(steps, at) is some(extra) {
        <span class="best-value">
          "Best value: {words.dollars(extra.dollars_an_hour())} an extra hour"
        </span>
      }
      if own is not none { <span class="yours">"Your trip"</span> }
    </small>
  </div>
}

fn tip(step: Step) -> Text {
  "{words.dollars(step.price)} for {words.duration(step.minutes)}"
}

view Spot(at: Point, children: view(), ...span) {
  <span style.left="{at.left}%" style.top="{at.top}%" ...>children()</span>
}
