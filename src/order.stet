// The order in which the service lists things, for claims.
import ./id { Id }

// Whether each item's key is greater than all of those before it, so that none comes twice.
pub spec fn are_rising_by<T: Exact>(items: [T], key: fn(T) -> Str) -> Bool {
  every j in 0..items.size {
    every i in 0..j { key(items[i]) < key(items[j]) }
  }
}

pub spec fn are_rising(ids: [Id]) -> Bool { are_rising_by(ids, id => id) }
