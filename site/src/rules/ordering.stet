import ./trips { Side, Trip }

pub table Order | label: Str {
  cheapest      | "Cheapest"
  quickest      | "Quickest"
  lands_first   | "Lands first"
  leaves_last   | "Leaves last"
}

pub fn Order.sort(self, side: Side, offers: [Trip]) -> List<Trip> {
  claim is_permutation(result, offers)
  claim every i in 1..result.size {
    (above, below) = (result[i - 1], result[i])
    match self {
      :cheapest => above.price() <= below.price()
      :quickest => above.leg(side).minutes() <= below.leg(side).minutes()
      :lands_first => above.leg(side).lands().utc <= below.leg(side).lands().utc
      :leaves_last => above.leg(side).leaves().utc >= below.leg(side).leaves().utc
    }
  }

  offers.sorted_by(offer => (@rank(side, offer), offer.price(), offer.leg(side).minutes()))
}

fn Order.rank(self, side: Side, offer: Trip) -> Int {
  match self {
    :cheapest => offer.price()
    :quickest => offer.leg(side).minutes()
    :lands_first => offer.leg(side).lands().utc
    :leaves_last => -offer.leg(side).leaves().utc
  }
}
