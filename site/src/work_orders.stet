// An order to fill the whole road to one depth: what it costs, and what it does.
import ./ground { column_count }
import ./road { Road }
import ./tools
import ./works

pub const call_out_price = 2_000
pub const deepest_order_cm = 60

pub type DepthCm = Int where 0 <= it <= deepest_order_cm

pub data Fill { depth_cm: DepthCm, price: Size }

// `price` is that of the chosen depth, and is 0 if there's nothing to fill. `fill` is what the
// order would really do, if anything, which is less if the funds fall short.
pub data Quote { price: Size, fill: Fill? }

// The claims spell out the prices, so that they don't share a slip with the constants.
pub spec fn listed_price(sags_mm: [Int], depth_cm: Int) -> Int {
  gravel_mm = sags_mm.sum(sag_mm => max(sag_mm - depth_cm * 10, 0))
  if gravel_mm == 0 { 0 } else { gravel_mm * 6 + 2_000 }
}

fn price_at(sags_mm: [Int], depth_cm: DepthCm) -> Size {
  claim result == listed_price(sags_mm, depth_cm)

  gravel = works.price_to_fill(sags_mm, depth_cm * 10)
  if gravel == 0 { 0 } else { gravel + call_out_price }
}

pub fn quote(sags_mm: [Int], chosen_cm: DepthCm, funds: Int) -> Quote {
  claim result.price == listed_price(sags_mm, chosen_cm)

  // It goes to the least depth, from the chosen one on, that needs gravel and can be paid for.
  claim if result.fill is some(fill) {
    fill.depth_cm >= chosen_cm
      and fill.price == listed_price(sags_mm, fill.depth_cm)
      and 0 < fill.price <= funds
  }

  claim every depth_cm in chosen_cm..(result.fill?.depth_cm else 61) {
    not (0 < listed_price(sags_mm, depth_cm) <= funds)
  }

  // A call-out is never paid for nothing.
  claim if result.fill is some(fill) { fill.price > 2_000 }

  chosen_price = price_at(sags_mm, chosen_cm)
  for depth_cm in chosen_cm..=deepest_order_cm {
    price = price_at(sags_mm, depth_cm)
    if 0 < price <= funds {
      return Quote { price: chosen_price, fill: Fill { depth_cm, price } }
    }
  }

  Quote { price: chosen_price, fill: none }
}

// Each column that's deeper than `depth_cm` has risen to just that, by gravel alone. The others are
// untouched, and so are the earth and the pipes.
pub spec fn is_filled_to(depth_cm: Int, before: Road, after: Road) -> Bool {
  tools.is_fair_work(before, after)
    and tools.Tool.gravel.keeps_to_its_job(before, after)
    and every place in 0..column_count {
      if before.sag_mm(place) > depth_cm * 10 {
        after.sag_mm(place) == depth_cm * 10
      } else {
        identical(after.covers[place], before.covers[place])
      }
    }
}

// Returns the quote that it went by.
pub fn carry_out(chosen_cm: DepthCm, edit road: Road, edit funds: Size) -> Quote {
  claim result == quote((old road).sags_mm(), chosen_cm, old funds)
  claim match result.fill {
    some(fill) => is_filled_to(fill.depth_cm, old road, road)
      and old funds - funds == fill.price
      and fill.price == tools.worth(road) - tools.worth(old road) + 2_000
    none => identical(road, old road) and funds == old funds
  }

  sags_mm = road.sags_mm()
  quoted = quote(sags_mm, chosen_cm, funds)
  fill = quoted.fill else return quoted
  funds -= fill.price
  for place, sag_mm in sags_mm {
    needed_mm = sag_mm - fill.depth_cm * 10
    if needed_mm > 0 { works.pour(edit road.covers[place], needed_mm) }
  }

  quoted
}
