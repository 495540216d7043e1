// Finds the plan's price for a gap between two visits, such as a weekend at home. It's what the
// firm agreed to pay for getting across, so it caps that leg in place of the nearest fare.
part of gaps

// Whether the real stops make an approved visit and the plan's next, with this gap between them.
// Each says `employee`, or keeps its approved city and its approved date beside the gap.
spec fn lies_between(gap: Gap, first: Stop, second: Stop, plan: [Stop]) -> Bool {
  gap.first_day < gap.last_day
    and (first.moved_by == :employee or (first.city == gap.from and first.leave == gap.first_day))
    and (second.moved_by == :employee or (second.city == gap.to and second.arrive == gap.last_day))
    and any at in 1..plan.size {
      first.is_part_of(plan[at - 1])
        and second.is_part_of(plan[at])
        and gap.earlier_id == plan[at - 1].id
        and gap.from == plan[at - 1].city
        and gap.first_day == plan[at - 1].leave
        and gap.later_id == plan[at].id
        and gap.to == plan[at].city
        and gap.last_day == plan[at].arrive
    }
}

// The approved gap that the leg from one real stop to another crosses.
pub fn gap_between(first: Stop, second: Stop, plan: [Stop]) -> Gap? {
  claim if have_own_ids(plan) {
    every gap: Gap { (result == gap) == lies_between(gap, first, second, plan) }
  }

  at = try plan.find_where(planned => first.is_part_of(planned))
  earlier = plan[at]
  later = try plan.get(at + 1)
  is_crossed = second.is_part_of(later)
    and (first.moved_by == :employee
      or (first.city == earlier.city and first.leave == earlier.leave))
    and (second.moved_by == :employee
      or (second.city == later.city and second.arrive == later.arrive))
  if is_crossed { gap_from(earlier, later) } else { none }
}

spec fn Gap.counts(self, fare: Fare) -> Bool {
  fare.from != fare.to and @first_day <= fare.date <= @last_day
}

// Whether one fare goes home, and the other out to the next visit on a later date.
spec fn Gap.is_by_home(self, back: Fare, out: Fare, home: Str) -> Bool {
  back.from == @from
    and back.to == home
    and out.from == home
    and out.to == @to
    and back.date < out.date
}

// Whether the fares that count get across the gap for at most `limit` hundredths, straight or by
// way of home.
pub spec fn Gap.costs_at_most(self, limit: Int, fares: [Fare], home: Str) -> Bool {
  (any fare in fares {
    @counts(fare) and fare.from == @from and fare.to == @to and fare.amount.units <= limit
  })
    or any back in fares {
      any out in fares {
        @counts(back)
          and @counts(out)
          and @is_by_home(back, out, home)
          and back.amount.units + out.amount.units <= limit
      }
    }
}

// Whether they get across at any price, even that of the two dearest fares there can be.
pub spec fn Gap.has_price(self, fares: [Fare], home: Str) -> Bool {
  @costs_at_most(2 * Int.max_value(), fares, home)
}

pub spec fn Gap.is_cheapest(self, price: Amount, fares: [Fare], home: Str) -> Bool {
  @costs_at_most(price.units, fares, home) and not @costs_at_most(price.units - 1, fares, home)
}

// The cheapest way across by the approved `fares`, if they have one.
pub fn Gap.price(self, fares: [Fare], home: Str) -> Amount? {
  claim succeeds or fails :too_large
  claim if succeeds {
    if result is some(price) {
      @is_cheapest(price, fares, home)
    } else {
      not @has_price(fares, home)
    }
  }

  usable = fares.filter(fare => fare.from != fare.to and @first_day <= fare.date <= @last_day)
  var prices =
    @first_day.through(@last_day).filter_map(night => @price_by_home(night, usable, home))
  if cheapest(usable, fare => fare.from == @from and fare.to == @to) is some(straight) {
    prices.push(straight)
  }

  prove every price in prices { @costs_at_most(price, fares, home) }
  prove every back in usable {
    every out in usable {
      if @is_by_home(back, out, home) {
        any price in prices { price <= back.amount.units + out.amount.units }
      }
    }
  } by {
    prove @first_day.through(@last_day).has(back.date)
  }

  Money.units(Int.of(try prices.min()) else fail Problem.too_large)
}

// The cheapest way to be home for that night, and to go out again after it.
fn Gap.price_by_home(self, night: Date, fares: [Fare], home: Str) -> i128? {
  claim if result is some(price) {
    any back in fares {
      any out in fares {
        @is_by_home(back, out, home) and price == back.amount.units + out.amount.units
      }
    }
  }

  claim every back in fares {
    every out in fares {
      if @is_by_home(back, out, home) and back.date == night {
        result is some(price) and price <= back.amount.units + out.amount.units
      }
    }
  }

  back = try cheapest(fares, fare => fare.date <= night and fare.from == @from and fare.to == home)
  out = try cheapest(fares, fare => night < fare.date and fare.from == home and fare.to == @to)
  back + out
}

// It's in hundredths, and wide enough to add to another.
fn cheapest(fares: [Fare], is_wanted: fn(Fare) -> Bool) -> i128? {
  i128((try fares.filter(is_wanted).min_by(fare => fare.amount)).amount.units)
}
