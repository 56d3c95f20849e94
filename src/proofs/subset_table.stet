// Why thinning a table changes no entry.
part of subset_table

spec fn is_padded(offers: [Offer]) -> Bool {
  offers.size >= lane_count
    and every index in offers.size - lane_count..offers.size { offers[index] == dropped }
}

spec fn is_least(offers: [Offer], least: Offer) -> Bool {
  offers.has(least) and every offer in offers { least <= offer }
}

spec fn is_led(leaders: [Offer], offer: Offer) -> Bool {
  any leader in leaders { stands_for(leader, offer) }
}

// Some leaders were taken from the offers, and only those that they stand for were dropped.
spec fn has_led(offers: [Offer], leaders: [Offer], left: [Offer]) -> Bool {
  opaque
  left.size == offers.size
    and (every leader in leaders { offers.has(leader) and is_near(offers, leader) })
    and (every index, offer in offers {
      if left[index] == dropped {
        is_led(leaders, offer)
      } else {
        left[index] == offer and is_near(offers, offer)
      }
    })
    and left.count(offer => offer != dropped) + leaders.size <= offers.size
}

proof fn one_more_leader(
  offers: [Offer],
  leaders: [Offer],
  before: [Offer],
  leader: Offer,
  after: [Offer],
) {
  require if leaders.is_empty() { before == offers } else { has_led(offers, leaders, before) }
  require every offer in offers { is_unmarked(offer) }
  require is_least(before, leader), leader != dropped, after.size == before.size
  require every index in 0..before.size { after[index] == unless_led(leader, before[index]) }
  claim has_led(offers, leaders + [leader], after)

  place = before.find(leader) else 0
  fewer_are_left(before, after, place)
}

proof fn fewer_are_left(before: [Offer], after: [Offer], place: Int) {
  require after.size == before.size
  require every index in 0..before.size { after[index] == dropped or before[index] != dropped }
  decreases before.size

  spec gone = Int(0 <= place < before.size and before[place] != dropped and after[place] == dropped)
  claim after.count(offer => offer != dropped) + gone <= before.count(offer => offer != dropped)

  if before.size > 0 {
    fewer_are_left(before[..before.size - 1], after[..after.size - 1], place)
  }
}

// Each offer is still left, or a leader stands for it.
spec fn is_thinning(all: [Offer], leaders: [Offer], left: [Offer]) -> Bool {
  opaque
  if leaders.is_empty() { return left == all }
  (every leader in leaders { all.has(leader) and is_near(all, leader) })
    and (every offer in left { all.has(offer) and is_near(all, offer) })
    and every offer in all { left.has(offer) or is_led(leaders, offer) }
}

proof fn round_keeps_thinning(
  all: [Offer],
  earlier: [Offer],
  rest: [Offer],
  leaders: [Offer],
  left: [Offer],
) {
  require is_thinning(all, earlier, rest), has_led(rest, leaders, left), not leaders.is_empty()

  spec survivors = left.filter(offer => offer != dropped)
  claim is_thinning(all, earlier + leaders, survivors), survivors.size + leaders.size <= rest.size

  prove every offer in rest {
    all.has(offer) and (is_near(all, offer) or not is_near(rest, offer))
  }
}

proof fn thinning_keeps_entries(all: [Offer], leaders: [Offer], left: [Offer]) {
  require is_thinning(all, leaders, left), left.is_empty() or not leaders.is_empty()

  spec kept = leaders + left
  claim kept.is_empty() == all.is_empty()
  claim every offer in kept { all.has(offer) and is_near(all, offer) }
  claim every above: Stitches { entry(kept, above) == entry(all, above) } by {
    if not leaders.is_empty() {
      prove every offer in all { entry(kept, above) <= price(offer, above) } by {
        if leaders.find_where(leader => stands_for(leader, offer)) is some(at) {
          leader_is_no_dearer(leaders[at], offer, above)
        } else {
          prove kept.has(offer)
        }
      }
    }
  }
}

proof fn leader_is_no_dearer(leader: Offer, offer: Offer, above: Stitches) {
  require stands_for(leader, offer)
  claim price(leader, above) <= price(offer, above) by bits
}
