// What the hosts that cancel calls have in common.

#include "tool.h"
#include <math.h>
#include <stdio.h>
#include <stdlib.h>
#include <string.h>

typedef tool_MutablePointSlice Points;

typedef enum { PEEL, PEEL_WHILE, HULL, RECTANGLE, CLEAN, CALL_COUNT } Call;
static const char *const call_names[] = {"peel", "peel_while", "hull", "rectangle", "clean"};

static bool should_peel(void *layers_left, tool_PointSlice layer) {
  (void)layer;
  return (*(int64_t *)layers_left)-- > 0;
}

static int64_t call_library(Call call, Points points, int64_t layers) {
  switch (call) {
    case PEEL: return tool_peel(points, layers);
    case PEEL_WHILE: return tool_peel_while(points, should_peel, &layers);
    case HULL: return tool_hull(points);
    case RECTANGLE: return tool_has_rectangle(points);
    case CLEAN: return tool_count_dust(points);
    default: abort();
  }
}

// Makes a call, and says whether it was canceled.
static bool try_call(Call call, Points points, int64_t layers) {
  tool_TryStatus status = tool_TRY(NULL, call_library(call, points, layers));
  if (status != tool_RETURNED && status != tool_CANCELED) {
    printf("%s stopped: %s\n", call_names[call], tool_stopped());
    exit(1);
  }

  return status == tool_CANCELED;
}

static uint64_t mix(uint64_t bits) {
  bits += 0x9e3779b97f4a7c15;
  bits = (bits ^ bits >> 30) * 0xbf58476d1ce4e5b9;
  bits = (bits ^ bits >> 27) * 0x94d049bb133111eb;
  return bits ^ bits >> 31;
}

static uint64_t random_below(uint64_t limit) {
  static uint64_t draws;
  return mix(draws++) % limit;
}

// This depends on how many times each point is there, and not on their order.
static uint64_t digest(Points points) {
  uint64_t sum = 0;
  for (size_t at = 0; at < points.size; at++) {
    sum += mix((uint64_t)(uint32_t)points.data[at].x << 32 | (uint32_t)points.data[at].y);
  }

  return sum;
}

static Points new_points(size_t size) {
  Points points = {calloc(size, sizeof(tool_Point)), size};
  if (!points.data) abort();
  return points;
}

static void refill(Points points, Points original) {
  memcpy(points.data, original.data, original.size * sizeof(tool_Point));
}

static tool_Point polar(double radius, size_t step, size_t steps) {
  double angle = 2 * M_PI * step / steps;
  return (tool_Point){lround(radius * cos(angle)), lround(radius * sin(angle))};
}

static void shuffle(Points points) {
  for (size_t at = 1; at < points.size; at++) {
    size_t other = random_below(at + 1);
    tool_Point point = points.data[at];
    points.data[at] = points.data[other];
    points.data[other] = point;
  }
}
