// Cancels every call on drawn inputs, at drawn steps. A step is a place where the library looks for
// a cancel. Counting those reaches moves that are too brief for a clock, and a failure repeats.

#include "host.h"
#include <sys/wait.h>
#include <unistd.h>

// Each call is canceled about this many times.
enum { CANCELS = 100 };

typedef enum { TRACE, DUSTY_TRACE, SCAN, HEAPS, LINE, LINE_AND_SPECK, SHAPE_COUNT } Shape;
static const char *const shape_names[] = {
    "a trace", "a dusty trace", "a scan", "heaps", "a line", "a line and a speck",
};

// One size is drawn between each two of these, so every shortcut and size of room is reached.
static const size_t size_limits[] = {100, 1000, 8192, 16385, 131073, 150000};

static int32_t words[2];
static uint64_t steps, next_cancel, spacing;
static bool is_child, was_harmed;

// A child process takes each cancel, so that the call can go on here to the next one.
static int should_cancel(int32_t *word) {
  if (steps++ == next_cancel && !was_harmed) {
    is_child = fork() == 0;
    if (is_child) return true;

    int status;
    if (wait(&status) < 0) abort();
    was_harmed = status != 0;
    next_cancel = steps + random_below(2 * spacing + 1);
  }

  // Going on clears the word, so this sets the other one, to be asked again at the next step.
  int32_t *other = word == &words[0] ? &words[1] : &words[0];
  tool_cancel(other);
  tool_cancel_when(other);
  return false;
}

static bool step_through(Call call, Points points, int64_t layers) {
  steps = 0;
  tool_cancel(&words[0]);
  tool_cancel_when(&words[0]);
  bool was_canceled = try_call(call, points, layers);
  tool_cancel_clear(&words[0]);
  tool_cancel_clear(&words[1]);
  return was_canceled;
}

static bool keeps_points(Call call, Points original, int64_t layers) {
  Points points = new_points(original.size);
  uint64_t whole = digest(original);

  // The first run only counts the steps. With none, nothing would be tested.
  refill(points, original);
  next_cancel = UINT64_MAX;
  step_through(call, points, layers);
  if (steps == 0) abort();

  refill(points, original);
  spacing = steps / CANCELS;
  next_cancel = random_below(spacing + 1);
  was_harmed = false;
  bool was_canceled = step_through(call, points, layers);
  if (is_child) _exit(!was_canceled || digest(points) != whole);

  free(points.data);
  return !was_harmed;
}

static tool_Point draw_point(Shape shape, size_t at, size_t size) {
  switch (shape) {
    case TRACE: return polar(1e6, at, size);
    case DUSTY_TRACE: return polar(random_below(500) ? size / 2 : random_below(size), at, size);
    case SCAN: return (tool_Point){at % 300, at / 300};
    case HEAPS: return polar(900 * random_below(3), random_below(500), 500);
    case LINE: return (tool_Point){at / 2 * 3, at / 2};
    case LINE_AND_SPECK: return (tool_Point){at, at == size / 3};
    default: abort();
  }
}

static int count_harmful_calls(Shape shape, size_t size, bool is_shuffled) {
  Points points = new_points(size);
  for (size_t at = 0; at < size; at++) points.data[at] = draw_point(shape, at, size);
  if (is_shuffled) shuffle(points);

  // The lines and the smallest inputs lose every layer.
  bool is_line = shape == LINE || shape == LINE_AND_SPECK;
  int64_t layers = is_line || size < 1000 ? size : 2 + random_below(6);
  int harmful = 0;
  for (Call call = 0; call < CALL_COUNT; call++) {
    if (keeps_points(call, points, layers)) continue;
    printf("canceling %s harmed %s of %zu points%s\n", call_names[call], shape_names[shape], size,
           is_shuffled ? ", shuffled" : "");
    harmful++;
  }

  free(points.data);
  return harmful;
}

int main(void) {
  tool_on_cancel = should_cancel;
  int harmful = 0;
  for (Shape shape = 0; shape < SHAPE_COUNT; shape++) {
    for (size_t k = 1; k < sizeof size_limits / sizeof *size_limits; k++) {
      size_t size = size_limits[k - 1] + random_below(size_limits[k] - size_limits[k - 1]);
      harmful += count_harmful_calls(shape, size, false);
      harmful += count_harmful_calls(shape, size, true);
    }
  }

  return harmful > 0;
}
