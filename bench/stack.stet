// Holds the built package to the stack that README.md promises, whatever the array's size. No call
// allocates, so this is all the memory that one takes.

import io
import outline { Point }
import ./awkward { Awkward }
import ./inputs { Input }

const hull_limit = 150_000

// A call from another language needs about twice this, out of the usual 8 MiB.
const peel_limit = 4_000_000

// Cleaning may take no more than peeling does, which is about 3.9 MB.
const clean_limit = 3_500_000

// These reach each size of room that a call takes, and go far beyond the largest.
const sizes = [100, 8192, 16_384, 131_072, 150_000, 4_000_000]

data TooMuch { calls: Text, bytes: Int, limit: Int }
data StackNotFound { calls: Text }

// The most stack that has been used so far, since a page of it stays in memory once it's touched.
// Linux lists each mapping's pages and then its flags, and a stack's say that it has no huge pages.
fn stack_used() -> Int {
  var total = 0, kibibytes = 0
  for line in io.read_text("/proc/self/smaps").lines() {
    words = line.words().list()
    if words.first() == "Anonymous:" { kibibytes = words[1].to_int() else panic("it's a number") }
    if words.first() == "VmFlags:" and words.has("nh") { total += 1024 * kibibytes }
  }

  total
}

fn check(calls: Str, limit: Int, call: fn(edit [Point])) {
  for input in Input.all {
    for size in sizes {
      var points = input.points(size)
      call(edit points)
    }
  }

  for input in Awkward.all {
    var points = input.points(500_000)
    call(edit points)
  }

  bytes = stack_used()
  Console.print("{calls}: {bytes.with_commas()} bytes of {limit.with_commas()}")
  if bytes > limit { fail TooMuch { calls, bytes, limit } }

  // A measure that missed the stack would pass any limit.
  if bytes < limit / 10 { fail StackNotFound { calls } }
}

fn main() {
  check("hull and tightest_rectangle", hull_limit, (edit points) => {
    _ = outline.hull(edit points)
    _ = outline.tightest_rectangle(edit points)
  })

  // The measure only grows, so this has to come before peeling.
  check("clean", clean_limit, (edit points) => {
    _ = outline.clean(edit points, 1, 1000, [Point { x: 0, y: 0 }])
  })

  check("peel and peel_while", peel_limit, (edit points) => {
    peeled = outline.peel(edit points, 3)
    var shown = 0
    _ = outline.peel_while(edit points[peeled..], _ => {
      shown += 1
      shown <= 4
    })
  })
}
