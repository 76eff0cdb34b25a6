// Puts a course's runners in order.

// `seconds` is none unless their run counts.
pub data Competitor { entry: Text, seconds: Int? }
pub data Placing { competitor: Competitor, place: Int? }

pub spec fn beats(one: Competitor, other: Competitor) -> Bool {
  one.seconds is some(time)
    and if other.seconds is some(other_time) { time < other_time } else { true }
}

// Equal times share a place, and the places after them are skipped: 1, 2, 2, 4.
pub fn rank(competitors: [Competitor]) -> List<Placing> {
  // Everyone is listed, and only once.
  claim is_permutation(result.map(placing => placing.competitor), competitors)
  claim every placing in result {
    if placing.competitor.seconds is none {
      placing.place is none
    } else {
      placing.place is some(place)
        and place == 1 + competitors.count(other => beats(other, placing.competitor))
    }
  }

  // Nobody is listed below someone whom they beat.
  claim every j in 0..result.size {
    every i in 0..j { not beats(result[j].competitor, result[i].competitor) }
  }

  ordered = competitors.sorted_by(sort_key)
  ordered.map(competitor => {
    if competitor.seconds is none { return Placing { competitor, place: none } }
    Placing {
      competitor,
      place: 1 + ordered.partition_point(other => sort_key(other) < sort_key(competitor)),
    }
  })
}

fn sort_key(competitor: Competitor) -> (Bool, Int) {
  (competitor.seconds is none, competitor.seconds else 0)
}
