// Why partitioning takes O(n log n) steps: the limit allows O(log n) levels, each of which is
// linear, and below them each point is sorted at most once.

part of partition

// The most steps that `chain` takes.
spec fn work(size: Int, limit: Int) -> Int {
  opaque

  claim size < 0 or result >= 0

  size * work_for_each(size, limit)
}

spec fn work_for_each(size: Int, limit: Int) -> Int {
  logs.to_sort(size) + 400 * (quarters(limit) + 1)
}

proof fn work_covers_a_level(size: Int, limit: Int) {
  require size >= 0
  claim work(size, limit) >= size * logs.to_sort(size) + 400 * size
  claim work(size, limit) >= 400 * size
  claim limit < 4 or work(size, limit) >= work(size, limit / 4 * 3) + 400 * size
}

proof fn parts_take_less(first: Int, second: Int, size: Int, limit: Int) {
  require first >= 0, second >= 0, first + second <= size
  claim work(first, limit) + work(second, limit) <= work(size, limit)

  unfold work(first, limit)
  unfold work(second, limit)
  unfold work(size, limit)
  logs.bits_grow(first, size)
  logs.bits_grow(second, size)
}

proof fn work_is_n_log_n(size: Int) {
  require size >= 0
  claim work(size, 6 * size) + 300 * size <= 2500 * n_log_n(size)

  logs.quarters_are_few(6 * size)
  logs.bits_grow(6 * size / 2 / 2 / 2, size)
  logs.shares((size, work_for_each(size, 6 * size) + 300), (0, 0), size, 2500 * (bits(size) + 8))
}
