// Keeps the prices at which a home can be listed again without that being news. Several agents can
// have a home at once, so there can be more than one.
import ./history { Price }

// `open` counts the home's open listings at each price. `withdrawn` has the prices of those that
// were withdrawn since the home last had a new price.
pub type Asking { open: Map<Price, Int> = Map(), withdrawn: Set<Price> = Set() }

pub fn Asking.new() -> Asking { Asking {} }

pub fn Asking.open_at(self, price: Price) -> Int { @open.get(price) else 0 }

pub fn Asking.was_withdrawn_at(self, price: Price) -> Bool { @withdrawn.has(price) }

pub fn Asking.has(self, price: Price) -> Bool { @open_at(price) > 0 or @was_withdrawn_at(price) }

pub fn Asking.list(edit self, price: Price) {
  if not @has(price) { @withdrawn = Set() }
  @open.get_or_insert(price, 0) += 1
}

pub fn Asking.reprice(edit self, from: Price, to: Price) {
  if from != to { @withdrawn = Set() }
  @open.get_or_insert(from, 0) -= 1
  @open.get_or_insert(to, 0) += 1
}

pub fn Asking.withdraw(edit self, price: Price) {
  @open.get_or_insert(price, 0) -= 1
  @withdrawn.add(price)
}
