// What more money buys: the pairs that no other beats on both price and time there.
import ./clock { hour }
import ./filters { Filters }
import ./journeys { Journey }
import ./offers { Choices }
import ./trips { Trip }

// Which of the hours at the destination count.
pub table Counting | label: Str     | heading: Str {
  all_hours        | "All hours"    | "Time there"
  waking_hours     | "Waking hours" | "Waking time there"
}

// A trip, with the two figures that it's weighed by.
pub data Step { trip: Trip, price: Int, minutes: Int }

pub fn Step.new(trip: Trip, counting: Counting) -> Step {
  claim result.trip == trip and result.price == trip.price()
  claim if counting == :all_hours {
    result.minutes == trip.inbound.leaves().utc - trip.outbound.lands().utc
  }

  minutes = match counting {
    :all_hours => trip.minutes_there()
    :waking_hours => trip.waking_minutes_there()
  }

  Step { trip, price: trip.price(), minutes }
}

pub fn Step.beats(self, other: Step) -> Bool {
  claim result == (@equals_or_beats(other) and not other.equals_or_beats(self))

  @price <= other.price
    and @minutes >= other.minutes
    and (@price < other.price or @minutes > other.minutes)
}

pub spec fn Step.equals_or_beats(self, other: Step) -> Bool {
  @price <= other.price and @minutes >= other.minutes
}

// Whether there's no reason to show the other, once this is shown.
fn Step.stands_for(self, other: Step) -> Bool {
  if @price != other.price or @minutes != other.minutes { return @beats(other) }
  (@trip.minutes_traveling(), @trip.inbound.lands().utc)
    <= (other.trip.minutes_traveling(), other.trip.inbound.lands().utc)
}

// The unbeaten pairs, cheapest first. Of those that tie in every way, it has the first.
pub fn unbeaten(choices: Choices, filters: Filters, counting: Counting) -> List<Step> {
  // Every step is a real pair that passes the filters, and has that pair's own figures.
  claim every step in result {
    choices.outbound.has(step.trip.outbound)
      and choices.inbound.has(step.trip.inbound)
      and filters.allow(step.trip)
      and step == Step(step.trip, counting)
  }

  claim every trip: Trip {
    if choices.outbound.has(trip.outbound)
        and choices.inbound.has(trip.inbound)
        and filters.allow(trip) {
      account_for(result, Step(trip, counting))
    }
  }

  claim climb(result)

  pairs = choices.outbound.flat_map(it => pairs_with(it, choices.inbound, filters, counting))
  prove every outbound in choices.outbound {
    every inbound in choices.inbound {
      trip = Trip { outbound, inbound }
      if filters.allow(trip) { pairs.has(Step(trip, counting)) }
    }
  }

  staircase(pairs)
}

fn pairs_with(
  outbound: Journey,
  partners: [Journey],
  filters: Filters,
  counting: Counting,
) -> List<Step> {
  claim every inbound in partners {
    trip = Trip { outbound, inbound }
    if filters.allow(trip) { result.has(Step(trip, counting)) }
  }

  partners.filter_map(inbound => {
    trip = Trip { outbound: copy outbound, inbound }
    if filters.allow(trip) { Step(trip, counting) } else { none }
  })
}

fn staircase(pairs: [Step]) -> List<Step> {
  claim climb(result)
  claim every step in result { pairs.has(step) }
  claim every pair in pairs { account_for(result, pair) }

  var steps = List<Step>()
  for at, pair in pairs {
    // Since the steps climb, a pair that one of them stands for can beat none of the others.
    invariant climb(steps)
    invariant every done in pairs[..at] { steps.any(it => it.stands_for(done)) }

    if not steps.any(it => it.stands_for(pair)) { steps = with_step(steps, pair) }
  }

  steps
}

// Puts a step in its place, and drops those that it stands for.
fn with_step(steps: [Step], step: Step) -> List<Step> {
  proved require climb(steps) and not steps.any(it => it.stands_for(step))
  claim climb(result) and result.has(step)
  claim every it in result { it == step or steps.has(it) }
  claim every it in steps { result.has(it) or step.stands_for(it) }

  steps.filter(it => it.price < step.price) + [step] + steps.filter(it => it.minutes > step.minutes)
}

// The pair beats no step, and some step equals or beats it. A step that only equals it has less
// traveling, or as much and is home no later.
pub spec fn account_for(steps: [Step], pair: Step) -> Bool {
  opaque

  loses_every_tie = every step in steps {
    if step.price == pair.price and step.minutes == pair.minutes {
      saved = pair.trip.minutes_traveling() - step.trip.minutes_traveling()
      saved > 0 or (saved == 0 and step.trip.inbound.lands().utc <= pair.trip.inbound.lands().utc)
    }
  }

  not steps.any(step => pair.beats(step))
    and steps.any(step => step.equals_or_beats(pair))
    and loses_every_tie
}

// Each step costs more than those before it, and gives more time.
pub spec fn climb(steps: [Step]) -> Bool {
  every later in 0..steps.size {
    every earlier in 0..later {
      steps[earlier].price < steps[later].price and steps[earlier].minutes < steps[later].minutes
    }
  }
}

// The dearest step that costs no more than her own trip, if it beats that.
pub fn improvement_on(own: Step, steps: [Step]) -> Step? {
  claim if result is some(better) { steps.has(better) and better.beats(own) }
  claim if climb(steps) and result is some(better) {
    not steps.any(step => better.price < step.price <= own.price)
  }

  // She's only told that nothing beats her trip if no step does.
  claim if climb(steps) and result is none { not steps.any(step => step.beats(own)) }

  dearest = try steps.last_where(step => step.price <= own.price)
  if dearest.beats(own) { dearest } else { none }
}

// What a step adds to a cheaper one.
pub data Extra { dollars: Int, minutes: Int } where dollars > 0 and minutes > 0

pub fn extra_at(steps: [Step], at: Int) -> Extra? {
  require 0 <= at < steps.size
  claim (result is none) == (at == 0)
  claim if result is some(extra) {
    steps[at - 1].price + extra.dollars == steps[at].price
      and steps[at - 1].minutes + extra.minutes == steps[at].minutes
  }

  if at == 0 { return none }
  (before, step) = (steps[at - 1], steps[at])
  Extra { dollars: step.price - before.price, minutes: step.minutes - before.minutes }
}

pub fn Extra.dollars_an_hour(self) -> Int {
  // It's the lowest whole rate that would pay for the extra time.
  claim (result - 1) * @minutes < @dollars * 60 <= result * @minutes

  (@dollars * hour).ceil_div(@minutes)
}
