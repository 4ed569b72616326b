// What a site would have paid with the best fixed band. Its replay stands apart from the package
// and from the caller in caller.tests, since it's what their bills are judged by.

import reserve { Costs, max_units }
import ./caller { Bill, Site }

data FixedBand { floor: Int, back: Int, ceiling: Int }

// The same calls at a store with a fixed band and an endless pool. This is written from the meaning
// of a loan and of a band, and shares nothing with the package.
fn with_band(site: Site, band: FixedBand, lead_time: Int) -> Bill {
  var level = band.back, on_loan = 0, incoming = 0, bill = Bill {}
  var ending = List.filled(site.history.size, 0)
  var arriving = List.filled(site.history.size + lead_time, 0)
  for now, calls in site.history {
    if now == site.unpaid { bill = Bill {} }
    level += ending[now]
    on_loan -= ending[now]
    for call in calls {
      match call {
        :lend(wanted, periods) => {
          units = min(wanted, level)
          bill.turned_away += wanted - units
          if periods > 0 {
            level -= units
            on_loan += units
            if now + periods < ending.size { ending[now + periods] += units }
          }
        }
        :withdraw(wanted) => {
          bill.turned_away += max(wanted - level, 0)
          level = max(level - wanted, 0)
        }
        :deposit(units) => level += units
        :give_back(_) => panic("unreported loans have a replay of their own")
      }
    }

    owned = level + on_loan
    if owned + incoming < band.floor {
      arriving[now + lead_time] = band.back - owned - incoming
      incoming = band.back - owned
      bill.trips += 1
    } else if owned > band.ceiling and level > 0 {
      level = max(max(band.back - incoming, band.floor) - on_loan, 0)
      bill.trips += 1
    }

    level += arriving[now]
    incoming -= arriving[now]
    bill.held += level + on_loan + incoming
  }

  bill
}

const moves = [(1, 0, 0), (0, 1, 0), (0, 0, 1), (1, 1, 0), (0, 1, 1), (1, 1, 1)]

// The least that a fixed band is found to cost in hindsight, within any capacity. The search tries
// stocks of every scale, and then moves the best band's levels while that helps.
pub fn least_cost(site: Site, costs: Costs) -> F64 {
  most = site.capacity else max_units
  var band = FixedBand { floor: 0, back: 0, ceiling: 0 }, least = F64.infinity()
  for stock in [0] + List.filled_by(18, doublings => 1 << doublings) {
    for room in [0, 100] {
      start = FixedBand {
        floor: min(stock, most),
        back: min(stock + room, most),
        ceiling: min(stock + 2 * room, most),
      }

      cost = with_band(site, start, costs.lead_time).cost(costs)
      if cost < least { (band, least) = (start, cost) }
    }
  }

  var step = max(band.ceiling / 2, 1)
  while step > 0 {
    before = least
    for (floor, back, ceiling) in moves {
      for by in [step, -step] {
        moved = FixedBand {
          floor: band.floor + by * floor,
          back: band.back + by * back,
          ceiling: band.ceiling + by * ceiling,
        }

        if not 0 <= moved.floor <= moved.back <= moved.ceiling <= most { continue }
        cost = with_band(site, moved, costs.lead_time).cost(costs)
        if cost < least { (band, least) = (moved, cost) }
      }
    }

    if least >= 0.99 * before { step /= 2 }
  }

  least
}
