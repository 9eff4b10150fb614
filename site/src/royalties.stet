// What the companies on the chain pay to the one that keeps what's left.
import ./books { Trade }
import ./due_royalties { are_royalties }
import ./invoices { LumpSum, lump_sum }
import ./legs { Leg }
import ./policy { hundred_percent }
import ./rounding { TooLarge, scale }
import ./sheet { Sheet }

// A royalty is a percent of this. Nobody may earn on what's passed through, so that's left out.
// It's negative if customers don't even pay for that.
pub fn royalty_base(trade: Trade) -> Int { trade.invoiced - trade.passed_on }

// An invoice for each royalty that comes to a coin or more, in the chain's order.
pub fn royalties_of(sheet: Sheet, legs: [Leg]) -> List<LumpSum> fails TooLarge {
  require legs.size == sheet.chain.size
  claim if succeeds { are_royalties(sheet, sheet.chain, legs, result) }

  principal = sheet.principal else return []

  var invoices = List<LumpSum>()
  for at, stop in sheet.chain {
    invariant are_royalties(sheet, sheet.chain[..at], legs, invoices)

    base = royalty_base(legs[at].trade)
    if stop.company == principal or base <= 0 { continue }
    reported = scale(base, stop.royalty.units, hundred_percent)
    if reported > 0 {
      invoices.push(lump_sum(sheet, :royalty, principal, stop.company, reported))
    }
  }

  invoices
}
