// The accounts of the seller and her helpers.
import ./comments { Buyer, appearance }
import ./meaning { BuyerId }

// `unmatched` has the entries in her list that match no account.
pub data Sellers { accounts: Set<BuyerId>, unmatched: List<Text> }

pub fn Sellers.new(entries: [Text], buyers: [Buyer]) -> Sellers {
  var accounts = Set<BuyerId>(), unmatched = List<Text>()
  for entry in entries {
    var is_matched = false
    for id, buyer in buyers {
      if not matches(entry, buyer) { continue }
      _ = accounts.add(id)
      is_matched = true
    }

    if not is_matched { unmatched.push(entry) }
  }

  Sellers { accounts, unmatched }
}

fn matches(entry: Str, buyer: Buyer) -> Bool {
  wanted = appearance(entry)
  entry == buyer.key
    or appearance(buyer.name) == wanted
    or buyer.other_names.any(name => appearance(name) == wanted)
}
