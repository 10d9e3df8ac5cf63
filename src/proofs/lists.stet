// A fact about lists that the other proofs share.

// A filter makes no difference if a stricter one follows it.
pub proof fn filter_twice<T: Exact>(items: [T], loose: fn(T) -> Bool, strict: fn(T) -> Bool) {
  require every item in items { loose(item) or not strict(item) }
  claim identical(items.filter(loose).filter(strict), items.filter(strict))

  if items.size > 0 {
    spec front = items[..items.size - 1]
    filter_twice(front, loose, strict)
  }
}
