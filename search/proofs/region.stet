// Why a region's distances never overstate the cost of an arc.

part of ascent

pub spec fn are_costs(costs: [Int], count: Int) -> Bool {
  costs.size == count and every cost in costs { cost >= 0 }
}

spec fn Region.is_clear(self, count: Int) -> Bool {
  @distances.size == count
    and @is_member.size == count
    and @radius == 0
    and @members.size == 0
    and @border.items().size == 0
    and @payers.size == 0
    and every node in 0..count { @distances[node] == far and not @is_member[node] }
}

spec fn Region.is_sound(self, count: Int) -> Bool {
  @distances.size == count
    and @is_member.size == count
    and @radius >= 0
    and @members.size == @is_member.count(is_member => is_member)
    and @lists_members()
    and @lists_border()
    and is_heap(@border.items(), comes_first)
}

// Each member is listed once, in the order that they joined.
spec fn Region.lists_members(self) -> Bool {
  (every node in @members {
    @is_member.get(node) == true and 0 <= @distance(node) <= @radius
  })
    and (every node, is_member in @is_member {
      if is_member { @members.has(node) }
    })
    and every j in 0..@members.size {
      every i in 0..j {
        @members[i] != @members[j] and @distance(@members[i]) <= @distance(@members[j])
      }
    }
}

spec fn Region.lists_border(self) -> Bool {
  (every entry in @border.items() {
    0 <= entry.1 < @distances.size and @distances[entry.1] <= entry.0
  })
    and every node, distance in @distances {
      @is_member.get(node) == true
        or (distance >= @radius and (distance == far or @border.items().has((distance, node))))
    }
}

spec fn Region.distance(self, node: Int) -> Int { @distances.get(node) else 0 }

// Nodes have only come nearer, and any that have joined did so at the same radius.
spec fn Region.extends(self, earlier: Region) -> Bool {
  @radius == earlier.radius
    and @payers == earlier.payers
    and @distances.size == earlier.distances.size
    and @is_member.size == earlier.is_member.size
    and earlier.members.size <= @members.size
    and (every i in 0..@members.size {
      if i < earlier.members.size {
        @members[i] == earlier.members[i]
      } else {
        @distance(@members[i]) == @radius
      }
    })
    and every node in 0..@distances.size {
      @distances[node] <= earlier.distances[node]
        and if earlier.is_member.get(node) == true {
          @is_member.get(node) == true and @distances[node] == earlier.distances[node]
        }
    }
}

// None of the node's first `count` arcs is a short cut.
spec fn Region.is_relaxed(self, links: Links, costs: [Int], node: Int, count: Int) -> Bool {
  0 <= count <= links.row(node).size and every at in 0..count {
    @distance(links.row(node)[at]) <= @distance(node) + (costs.get(links.start(node) + at) else 0)
  }
}

// The members that haven't been scanned have only just joined.
spec fn Region.is_scanned(self, links: Links, costs: [Int], count: Int) -> Bool {
  0 <= count <= @members.size and every i, node in @members {
    if i < count {
      @is_relaxed(links, costs, node, links.row(node).size)
    } else {
      @distance(node) == @radius
    }
  }
}

spec fn Region.has_none_nearer(self, distance: Int) -> Bool {
  every node, own in @distances { @is_member.get(node) == true or own >= distance }
}

// The radius at which a node joined, or else the whole radius.
spec fn Region.level(self, node: Int) -> Int { min(@distance(node), @radius) }

// Every member that has anything to be charged has been scanned.
spec fn Region.is_settled(self, links: Links, costs: [Int]) -> Bool {
  every node in @members {
    @distance(node) == @radius or @is_relaxed(links, costs, node, links.row(node).size)
  }
}

// ### Who paid for the radius

pub spec fn missed(funds: [Int], set: NodeSet) -> Int {
  opaque

  range_list(0, funds.size).sum(node => if set.has(node) { 0 } else { funds[node] })
}

// The goals that a set misses paid for the region to widen until it met that set.
spec fn Region.is_paid_for(self, before: [Int], after: [Int]) -> Bool {
  every set: NodeSet {
    @is_met_within(set, missed(before, set) - missed(after, set))
  }
}

spec fn Region.is_met_within(self, set: NodeSet, paid: Int) -> Bool {
  paid >= @radius or any node in 0..@distances.size { set.has(node) and @distances[node] <= paid }
}

spec fn Region.has_payers_inside(self) -> Bool {
  every payer in @payers { @is_member.get(payer) == true }
}

proof fn payment_is_missed(funds: [Int], payer: Int, payment: Int, set: NodeSet) {
  require 0 <= payer < funds.size

  spec after = funds.with_item_at(payer, funds[payer] - payment)
  claim missed(after, set) == missed(funds, set) - if set.has(payer) { 0 } else { payment }

  unfold missed(after, set)
  unfold missed(funds, set)
}

proof fn radius_is_paid(region: Region, before: [Int], after: [Int]) {
  require region.is_paid_for(before, after)
  claim before.sum() - after.sum() >= region.radius
}
