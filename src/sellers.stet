// The accounts of the seller and her helpers.
import ./buyers { Buyer, appearance }
import ./meaning { BuyerId }

// `unmatched` has the entries in her list that match no account.
pub data Sellers { accounts: Set<BuyerId>, unmatched: List<Text> }

pub fn Sellers.new(entries: [Text], buyers: [Buyer]) -> Sellers {
  wanted = entries.map(entry => (entry, appearance(entry)))
  var accounts = Set<BuyerId>(), matched = Set<Text>()
  for id, buyer in buyers {
    names = [appearance(buyer.name)] + buyer.other_names.map(name => appearance(name))
    for (entry, as_name) in wanted {
      if entry == buyer.key or names.has(as_name) {
        _ = accounts.add(id)
        _ = matched.add(entry)
      }
    }
  }

  Sellers { accounts, unmatched: entries.filter(entry => not matched.has(entry)) }
}
