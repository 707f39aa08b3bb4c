// Cancels calls on a circle from another thread, as a tool's Cancel button would, at each of 100
// evenly spaced moments. Its arguments are the sizes of the circles to try every call on.

#include "host.h"
#include <pthread.h>
#include <time.h>

enum { MOMENTS = 100, LAYERS = 40 };

static int32_t word;
static _Atomic bool is_watching;
static _Atomic double press_at;

static double now(void) {
  struct timespec time;
  clock_gettime(CLOCK_MONOTONIC, &time);
  return time.tv_sec + time.tv_nsec / 1e9;
}

// This spins, since a small call is over before a sleep would be.
static void *press_cancel(void *unused) {
  is_watching = true;
  while (now() < press_at) {}
  tool_cancel(&word);
  return unused;
}

static bool cancel_after(double delay, Call call, Points points) {
  pthread_t user;
  is_watching = false;
  press_at = INFINITY;
  if (pthread_create(&user, NULL, press_cancel, NULL)) abort();
  while (!is_watching) {}

  press_at = now() + delay;
  bool was_canceled = try_call(call, points, LAYERS);
  pthread_join(user, NULL);
  tool_cancel_clear(&word);
  return was_canceled;
}

// Counts the arrays that were harmed. If there's an answer, every tenth array has to give it when
// the call is made again.
static int count_harmed(Call call, size_t size, bool is_shuffled, const int64_t *answer) {
  Points circle = new_points(size), points = new_points(size);
  for (size_t k = 0; k < size; k++) circle.data[k] = polar(1e6, k, size);
  if (is_shuffled) shuffle(circle);
  uint64_t whole = digest(circle);

  refill(points, circle);
  double start = now();
  call_library(call, points, LAYERS);
  double time = now() - start;

  int canceled = 0, harmed = 0;
  for (int moment = 0; moment < MOMENTS; moment++) {
    refill(points, circle);
    canceled += cancel_after(time * moment / MOMENTS, call, points);
    harmed += digest(points) != whole ||
              (answer && moment % 10 == 5 && call_library(call, points, LAYERS) != *answer);
  }

  printf("%s, %zu points %s: %d canceled, %d harmed\n", call_names[call], size,
         is_shuffled ? "shuffled" : "in order", canceled, harmed);
  free(circle.data);
  free(points.data);
  return harmed;
}

int main(int count, char **arguments) {
  tool_cancel_when(&word);
  int harmed = count_harmed(PEEL, 2000000, false, &(int64_t){1150648});
  for (int at = 1; at < count; at++) {
    for (Call call = 0; call < CALL_COUNT; call++) {
      harmed += count_harmed(call, atol(arguments[at]), false, NULL);
      harmed += count_harmed(call, atol(arguments[at]), true, NULL);
    }
  }

  return harmed > 0;
}
