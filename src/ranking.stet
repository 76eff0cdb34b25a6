// Puts a course's runners in order.

// `seconds` is none unless their run counts.
pub data Competitor { entry: Text, seconds: Int? }
pub data Placing { competitor: Competitor, place: Int? }

pub spec fn beats(one: Competitor, other: Competitor) -> Bool {
  one.seconds is some(time)
    and if other.seconds is some(other_time) { time < other_time } else { true }
}

// An entry's id sorts after those of the runners who were entered earlier.
pub spec fn is_listed_above(one: Competitor, other: Competitor) -> Bool {
  beats(one, other) or (one.seconds == other.seconds and one.entry < other.entry)
}

pub spec fn in_entry_order(competitors: [Competitor]) -> Bool {
  every j in 0..competitors.size {
    every i in 0..j { competitors[i].entry < competitors[j].entry }
  }
}

// Equal times share a place, and the places after them are skipped: 1, 2, 2, 4.
pub fn rank(competitors: [Competitor]) -> List<Placing> {
  // Everyone is listed, and only once.
  claim is_permutation(result.map(placing => placing.competitor), competitors)
  claim every placing in result {
    if placing.competitor.seconds is none {
      placing.place is none
    } else {
      placing.place is some(place)
        and place == 1 + competitors.count(other => beats(other, placing.competitor))
    }
  }

  // Nobody is listed below someone whom they beat.
  claim every j in 0..result.size {
    every i in 0..j { not beats(result[j].competitor, result[i].competitor) }
  }

  // Those who tie, or whose runs don't count, stay in the order that they were given.
  claim if in_entry_order(competitors) {
    every j in 0..result.size {
      every i in 0..j { is_listed_above(result[i].competitor, result[j].competitor) }
    }
  }

  ordered = competitors.sorted_by(sort_key)
  ordered.map(competitor => {
    if competitor.seconds is none { return Placing { competitor, place: none } }
    Placing {
      competitor,
      place: 1 + ordered.partition_point(other => sort_key(other) < sort_key(competitor)),
    }
  })
}

fn sort_key(competitor: Competitor) -> (Bool, Int) {
  (competitor.seconds is none, competitor.seconds else 0)
}
