// Tests the library as a C program sees it.
#include <pthread.h>
#include <stdio.h>
#include <stdlib.h>
#include <string.h>
#include <time.h>
#include "sample.h"

#define EXPECT(condition) \
  do { \
    if (!(condition)) { \
      printf("FAILED at line %d: %s\n", __LINE__, #condition); \
      exit(1); \
    } \
  } while (0)

typedef radiators_PlanOrInvalidOrUnsolved Result;

typedef struct {
  Product *products;
  radiators_Part *parts;
  radiators_System system;
  int junction_count;
} Building;

// A riser with a row of rooms on each floor. Each tube is sized for the rooms that it feeds.
static Building build(int floors, int rooms, double pump_pressure, bool is_reverse_return) {
  size_t count = 0, size = 1 + (size_t)floors * (2 + 3 * rooms);
  Product *products = calloc(size, sizeof *products);
  radiators_Part *parts = calloc(size, sizeof *parts);
  EXPECT(products && parts);

  // Each even junction is on the flow side, and the next is its partner on the return.
  int next = 2, riser = 0;
  products[count++] = (Product){"pump", PUMP, 1, 0, .pressure = pump_pressure, .flow = 300.0 * floors * rooms};
  for (int floor = 0; floor < floors; floor++) {
    double bore = 9 * pow((floors - floor) * rooms, 0.4);
    int landing = next, last = landing + 2 * rooms;
    products[count++] = (Product){"riser", TUBE, riser, landing, .bore = bore, .metres = 3};
    int way_out = is_reverse_return ? last + 1 : landing + 1, joins = is_reverse_return ? 1 : riser + 1;
    products[count++] = (Product){"riser", TUBE, way_out, joins, .bore = bore, .metres = 3};
    for (int room = 0; room < rooms; room++) {
      int here = landing + 2 * (room + 1);
      double out = 9 * pow(rooms - room, 0.4), back = is_reverse_return ? 9 * pow(room + 1, 0.4) : out;
      products[count++] = (Product){"flow", TUBE, here - 2, here, .bore = out, .metres = 4};
      products[count++] = (Product){"return", TUBE, here + 1, here - 1, .bore = back, .metres = 4};
      products[count++] = (Product){"room", RADIATOR, here, here + 1, .flow = 25 + here * 37 % 101, .kv = 2};
    }
    riser = landing;
    next = last + 2;
  }
  return (Building){products, parts, describe(products, count, parts), next};
}

static void demolish(Building *building) {
  free(building->products);
  free(building->parts);
}

// Every building here has a pump, which is part 0, and the limit's water has to get back to it.
static void check_limit(const Building *building, const radiators_Plan *plan) {
  const radiators_Limit *limit = &plan->limit;
  EXPECT(building->products[limit->radiator].type == RADIATOR);
  EXPECT(limit->circuit.size >= 2 && limit->circuit.data[0] == 0);

  int junction = building->products[0].from, visits = 0;
  for (size_t step = 0; step < limit->circuit.size; step++) {
    int64_t at = limit->circuit.data[step];
    const Product *product = &building->products[at];
    bool is_forward = plan->prediction.flows.data[at] > 0;
    EXPECT(junction == (is_forward ? product->from : product->to));
    junction = is_forward ? product->to : product->from;
    visits += at == limit->radiator;
  }
  EXPECT(junction == building->products[0].from && visits == 1);
}

static void check_below_target(const Building *building, const radiators_Plan *plan, double reserve) {
  size_t named = 0;
  for (size_t at = 0; at < building->system.parts.size; at++) {
    if (building->products[at].type != RADIATOR) continue;
    // This is volatile so that it's rounded before the flow is taken from it.
    volatile double target = building->products[at].flow * (1 + reserve);
    double missing = target - fabs(plan->prediction.flows.data[at]);
    if (missing <= 0) continue;
    EXPECT(named < plan->below_target.size);
    radiators_Shortfall below = plan->below_target.data[named++];
    EXPECT(below.part == (int64_t)at && below.missing == missing);
  }
  EXPECT(named == plan->below_target.size);
}

// Checks the spec's three promises, the limiting circuit and what's below target, and returns the plan.
static radiators_Plan checked_result(const Building *building, Result result, double reserve) {
  EXPECT(result.kind == radiators_PlanOrInvalidOrUnsolved_ok);
  radiators_Prediction prediction = result.ok.prediction;
  size_t count = building->system.parts.size, named = 0;
  EXPECT(result.ok.settings.size == count && prediction.flows.size == count);

  double *inflows = calloc(building->junction_count, sizeof *inflows);
  EXPECT(inflows);
  for (size_t at = 0; at < count; at++) {
    const Product *product = &building->products[at];
    radiators_F64OrNone setting = result.ok.settings.data[at];
    double flow = prediction.flows.data[at];
    inflows[product->from] -= flow;
    inflows[product->to] += flow;
    EXPECT(setting.is_some == (product->type == RADIATOR || product->has_speeds));
    if (product->type != RADIATOR) continue;

    EXPECT(setting.value >= 1 && setting.value <= MARK_COUNT && setting.value == floor(setting.value));
    if (fabs(flow) >= product->flow) continue;
    EXPECT(named < prediction.shortfalls.size);
    radiators_Shortfall shortfall = prediction.shortfalls.data[named++];
    EXPECT(shortfall.part == (int64_t)at && shortfall.missing == product->flow - fabs(flow));
  }
  EXPECT(named == prediction.shortfalls.size);
  for (int at = 0; at < building->junction_count; at++) EXPECT(fabs(inflows[at]) <= building->system.tolerance);
  free(inflows);
  check_limit(building, &result.ok);
  check_below_target(building, &result.ok, reserve);
  return result.ok;
}

static radiators_Plan checked_plan(const Building *building, radiators_balance_pressure pressure) {
  return checked_result(building, radiators_balance(&building->system, pressure, building->products), 0);
}

static radiators_Plan checked_plan_with_reserve(const Building *building, double reserve, radiators_balance_pressure pressure) {
  Result result = radiators_balance_with_reserve(&building->system, reserve, pressure, building->products);
  return checked_result(building, result, reserve);
}

static size_t count_short(const Building *building, radiators_balance_pressure pressure) {
  radiators_Plan plan = checked_plan(building, pressure);
  size_t count = plan.prediction.shortfalls.size;
  radiators_drop_Plan(&plan);
  return count;
}

static void expect_text(radiators_Text text, const char *expected) {
  EXPECT(text.size == strlen(expected) && memcmp(text.data, expected, text.size) == 0);
  radiators_drop_Text(&text);
}

static void test_a_mistake_is_explained(void) {
  Building building = build(1, 2, 30000, false);
  building.parts[5].kind.radiator.need = NAN;
  Result result = radiators_balance(&building.system, product_pressure, building.products);
  EXPECT(result.kind == radiators_PlanOrInvalidOrUnsolved_failed);
  EXPECT(result.failed.kind == radiators_InvalidOrUnsolved_Invalid);
  expect_text(radiators_explain_invalid(&result.failed.Invalid), "part 5 has to need a finite flow above zero");

  radiators_System empty = {.tolerance = 1};
  result = radiators_balance(&empty, product_pressure, NULL);
  EXPECT(result.kind == radiators_PlanOrInvalidOrUnsolved_failed);
  expect_text(radiators_explain_invalid(&result.failed.Invalid), "the system has no pump");
  demolish(&building);
}

static void test_missing_product_data_is_unsolved(void) {
  Building building = build(1, 2, 30000, false);
  building.products[5].kv = 0;
  Result result = radiators_balance(&building.system, product_pressure, building.products);
  EXPECT(result.kind == radiators_PlanOrInvalidOrUnsolved_failed);
  EXPECT(result.failed.kind == radiators_InvalidOrUnsolved_Unsolved);
  expect_text(radiators_explain_unsolved(&result.failed.Unsolved),
              "part 5 can't have a pressure of Infinity at a flow of 72");
  demolish(&building);
}

static void test_a_stop_can_be_survived(void) {
  Building building = build(2, 8, 30000, false);
  Result result;
  radiators_Heap small = {.limit = 1000}, roomy = {0};
  EXPECT(radiators_TRY(&small, result = radiators_balance(&building.system, product_pressure, building.products))
         == radiators_OUT_OF_MEMORY);

  building.parts[1].kind.kind = 99;
  EXPECT(radiators_TRY(&roomy, result = radiators_balance(&building.system, product_pressure, building.products))
         == radiators_PANICKED);

  building.parts[1].kind.kind = radiators_Kind_pipe;
  EXPECT(count_short(&building, product_pressure) == 0);
  demolish(&building);
}

static double in_floats(void *context, int64_t part, radiators_F64OrNone setting, double flow) {
  return (float)product_pressure(context, part, setting, (float)flow);
}

static double in_whole_pascals(void *context, int64_t part, radiators_F64OrNone setting, double flow) {
  return round(product_pressure(context, part, setting, flow));
}

static void test_rounded_product_data_is_solved(void) {
  for (int pump_pressure = 2000; pump_pressure <= 40000; pump_pressure += 2000) {
    Building building = build(3, 6, pump_pressure, false);
    count_short(&building, in_floats);
    count_short(&building, in_whole_pascals);
    demolish(&building);
  }
}

// A reverse return leaves a dead end. Its flow has to be exactly zero, since a trace such as 1e-50 is
// zero as a float, and the tubes' formula divides by it.
static void test_a_dead_end_has_no_flow(void) {
  Building building = build(3, 6, 494.16202102018252, true);
  building.system.tolerance = 1;
  radiators_Plan plan = checked_plan(&building, in_floats);
  EXPECT(plan.prediction.flows.data[4] == 0);
  radiators_drop_Plan(&plan);
  demolish(&building);
}

// Wide open, these would get 257 l/h.
static void test_radiators_in_series_are_throttled(void) {
  Product products[] = {
    {"pump", PUMP, 0, 1, .pressure = 20000, .flow = 2000},
    {"first", RADIATOR, 1, 2, .flow = 80, .kv = 2},
    {"second", RADIATOR, 2, 0, .flow = 60, .kv = 2},
  };
  radiators_Part parts[3];
  Building building = {products, parts, describe(products, 3, parts), 3};
  radiators_Plan plan = checked_plan(&building, product_pressure);
  EXPECT(plan.settings.data[1].value == 5 && plan.settings.data[2].value == 5);
  EXPECT(round(plan.prediction.flows.data[1]) == 97);
  EXPECT(!plan.limit.margin.is_some);
  radiators_drop_Plan(&plan);
}

static void test_a_towel_rail_with_no_valve_is_not_the_limit(bool is_loft_backward) {
  enum { LOFT = PART_COUNT - 1, RAIL = PART_COUNT + 2, COUNT };
  Product products[COUNT] = {
    [PART_COUNT] = {"rail flow", TUBE, 2, 6, .bore = 8.6, .metres = 5},
    {"rail return", TUBE, 16, 12, .bore = 8.6, .metres = 5},
    {"Towel rail", RADIATOR, 6, 16, .flow = 30, .kv = 2},
  };
  memcpy(products, house, sizeof house);
  products[0].has_speeds = false;
  products[0].pressure = 45000;
  if (is_loft_backward) {
    products[LOFT].from = house[LOFT].to;
    products[LOFT].to = house[LOFT].from;
  }

  radiators_Part parts[COUNT];
  Building building = {products, parts, describe(products, COUNT, parts), 17};
  parts[RAIL].kind.radiator.marks.size = 0;
  Result result = radiators_balance(&building.system, product_pressure, products);
  EXPECT(result.kind == radiators_PlanOrInvalidOrUnsolved_ok);
  radiators_Plan plan = result.ok;
  EXPECT(round(plan.prediction.flows.data[RAIL]) == 250);
  EXPECT(plan.limit.radiator == LOFT);
  EXPECT(plan.limit.margin.is_some && fabs(plan.limit.margin.value - 11400) < 50);
  EXPECT(fabs(plan.limit.spare_pressure - 1700) < 50);
  check_limit(&building, &plan);
  radiators_drop_Plan(&plan);
}

// The curves of README.md's first example. The context is how many litres an hour make one unit of flow.
static double example_pressure(void *unit, int64_t part, radiators_F64OrNone setting, double asked) {
  double flow = asked * *(const double *)unit;
  if (part == 0) return 8000 - 0.01 * flow * flow;
  if (part == 2) return 0.8 * flow * flow;
  double kv = setting.value / 10;
  return 0.1 * flow * flow / (kv * kv);
}

static void test_the_example_is_limited_by_its_far_room_and_short_a_mark_tighter(double unit) {
  double marks[] = {1, 2, 3, 4, 5, 6};
  radiators_Kind room = {.kind = radiators_Kind_radiator, .radiator = {.need = 80 / unit, .marks = {marks, 6, 0}}};
  radiators_Part parts[] = {
    {.from = 0, .to = 1, .kind = {.kind = radiators_Kind_pump}},
    {.from = 1, .to = 0, .kind = room},
    {.from = 1, .to = 2, .kind = {.kind = radiators_Kind_pipe}},
    {.from = 2, .to = 0, .kind = room},
  };
  radiators_System system = {.parts = {parts, 4, 0}, .tolerance = 0.01 / unit};
  Result balanced = radiators_balance(&system, example_pressure, &unit);
  EXPECT(balanced.kind == radiators_PlanOrInvalidOrUnsolved_ok);
  EXPECT(balanced.ok.settings.data[1].value == 3 && balanced.ok.settings.data[3].value == 5);
  radiators_Limit limit = balanced.ok.limit;
  EXPECT(limit.radiator == 3 && fabs(limit.spare_pressure - 799.6) < 0.05);
  EXPECT(limit.margin.is_some && fabs(limit.margin.value - 846.2) < 0.05);
  radiators_drop_Plan(&balanced.ok);

  radiators_F64OrNone settings[4] = {[1] = {true, 3}, [3] = {true, 4}};
  radiators_PredictionOrInvalidOrUnsolved result =
    radiators_predict(&system, (radiators_F64OrNoneSlice){settings, 4}, example_pressure, &unit);
  EXPECT(result.kind == radiators_PredictionOrInvalidOrUnsolved_ok);

  radiators_Prediction prediction = result.ok;
  EXPECT(fabs(prediction.flows.data[1] * unit - 83.5) < 0.05 && fabs(prediction.flows.data[3] * unit - 73.8) < 0.05);
  EXPECT(prediction.shortfalls.size == 1 && prediction.shortfalls.data[0].part == 3);
  EXPECT(fabs(prediction.shortfalls.data[0].missing * unit - 6.2) < 0.05);
  radiators_drop_Prediction(&prediction);
}

// Nothing past a plain pump's kind is read, so a caller may leave anything there.
static void test_a_plain_pump_may_leave_its_speeds_unset(void) {
  Building building = build(1, 2, 30000, false);
  memset(&building.parts[0], 0xff, sizeof building.parts[0]);
  building.parts[0].from = 1;
  building.parts[0].to = 0;
  building.parts[0].kind.kind = radiators_Kind_pump;
  radiators_Plan plan = checked_plan(&building, product_pressure);
  EXPECT(plan.choices.size == 1 && plan.chosen == 0 && !plan.choices.data[0].speeds.data[0].is_some);
  radiators_drop_Plan(&plan);
  demolish(&building);
}

static void test_speeds_are_read_in_place_and_left_alone(void) {
  double speeds[] = {3, 1, 2, 2};
  Building building = build(2, 8, 0, false);
  building.products[0].has_speeds = true;
  building.parts[0].kind = (radiators_Kind){.kind = radiators_Kind_pump_with_speeds, .pump_with_speeds = {speeds, 4, 0}};
  radiators_Plan plan = checked_plan(&building, product_pressure);
  EXPECT(plan.choices.size == 3 && plan.settings.data[0].value == plan.chosen + 1);
  EXPECT(plan.prediction.power == plan.choices.data[plan.chosen].power);
  EXPECT(speeds[0] == 3 && speeds[1] == 1 && speeds[2] == 2 && speeds[3] == 2);
  radiators_drop_Plan(&plan);

  speeds[3] = INFINITY;
  Result result = radiators_balance(&building.system, product_pressure, building.products);
  EXPECT(result.kind == radiators_PlanOrInvalidOrUnsolved_failed);
  expect_text(radiators_explain_invalid(&result.failed.Invalid), "part 0 has a speed that isn't a finite number");
  demolish(&building);
}

static void *balance_in_thread(void *building) {
  radiators_Plan *plan = malloc(sizeof *plan);
  EXPECT(plan);
  *plan = checked_plan(building, product_pressure);
  return plan;
}

static void test_threads_can_share_a_system(void) {
  Building building = build(4, 8, 9000, false);
  radiators_Plan alone = checked_plan(&building, product_pressure);
  radiators_F64List flows = alone.prediction.flows;
  pthread_t threads[4];
  for (int at = 0; at < 4; at++) EXPECT(pthread_create(&threads[at], NULL, balance_in_thread, &building) == 0);
  for (int at = 0; at < 4; at++) {
    void *answer;
    EXPECT(pthread_join(threads[at], &answer) == 0);
    radiators_Plan *plan = answer;
    EXPECT(memcmp(plan->prediction.flows.data, flows.data, flows.size * sizeof *flows.data) == 0);
    radiators_drop_Plan(plan);
    free(plan);
  }
  radiators_drop_Plan(&alone);
  demolish(&building);
}

static long question_count;

static double counted(void *context, int64_t part, radiators_F64OrNone setting, double flow) {
  question_count++;
  return product_pressure(context, part, setting, flow);
}

// The tubes' formula divides by the flow, so the lookup starts at 1.
static double at_whole_litres(void *context, int64_t part, radiators_F64OrNone setting, double flow) {
  return counted(context, part, setting, fmax(1, round(flow)));
}

// Each mark lets 20 l/h more through, and no more than that.
static double with_sharp_limiters(void *context, int64_t part, radiators_F64OrNone setting, double flow) {
  double open = counted(context, part, (radiators_F64OrNone){0}, flow);
  return setting.is_some && flow > 20 * setting.value ? open + 1e6 : open;
}

typedef struct {
  const char *name;
  radiators_balance_pressure pressure;  // It has to count its questions.
  int floors, rooms;
  double pump_pressure;
  enum { ON_TARGET, BELOW_TARGET, SHORT } worst_room;
  long most_questions;  // For each part. They stand in for the time, since they're the same on a slow machine.
  double reserve;
} Size;

static void test_size(Size size, bool is_reverse_return) {
  Building building = build(size.floors, size.rooms, size.pump_pressure, is_reverse_return);
  clock_t start = clock();
  question_count = 0;
  radiators_Plan plan = checked_plan_with_reserve(&building, size.reserve, size.pressure);
  long questions = question_count / (long)building.system.parts.size;
  size_t short_count = plan.prediction.shortfalls.size;
  printf("%d radiators, %s, %zu short, %zu below target, %ld questions a part: %.3f s\n", size.floors * size.rooms,
         size.name, short_count, plan.below_target.size, questions, (double)(clock() - start) / CLOCKS_PER_SEC);
  EXPECT((plan.below_target.size == 0) == (size.worst_room == ON_TARGET));
  EXPECT((short_count > 0) == (size.worst_room == SHORT));
  EXPECT(plan.limit.margin.is_some && (plan.limit.margin.value > 0) == (short_count == 0));
  EXPECT(questions <= size.most_questions);
  radiators_drop_Plan(&plan);
  demolish(&building);
}

static void test_sizes(void) {
  for (int is_reverse_return = 0; is_reverse_return <= 1; is_reverse_return++) {
    test_size((Size){"strong pump", counted, 2, 8, 30000, ON_TARGET, 5000, 0}, is_reverse_return);
    test_size((Size){"weak pump", counted, 2, 8, 3000, SHORT, 50000, 0}, is_reverse_return);
    test_size((Size){"strong pump", counted, 3, 10, 30000, ON_TARGET, 5000, 0}, is_reverse_return);
    test_size((Size){"weak pump", counted, 3, 10, 3000, SHORT, 50000, 0}, is_reverse_return);
    test_size((Size){"strong pump", counted, 25, 40, 120000, ON_TARGET, 5000, 0}, is_reverse_return);
    test_size((Size){"weak pump", counted, 25, 40, 8000, SHORT, 50000, 0}, is_reverse_return);
  }
  if (getenv("SLOW_TESTS")) test_size((Size){"whole litres", at_whole_litres, 25, 40, 120000, ON_TARGET, 100000, 0}, false);
  test_size((Size){"sharp limiters", with_sharp_limiters, 25, 40, 120000, ON_TARGET, 5000, 0}, false);
  test_size((Size){"reserve", counted, 25, 40, 120000, ON_TARGET, 10000, 0.1}, false);
  test_size((Size){"reserve out of reach", counted, 25, 40, 92000, BELOW_TARGET, 100000, 1}, false);
}

static void test_the_sample_keeps_a_twentieth_in_reserve(void) {
  enum { HALL = 5, LOUNGE, BATHROOM = 9, FRONT_BEDROOM, BACK_BEDROOM = 13, LOFT = 16 };
  radiators_Part parts[PART_COUNT];
  Building building = {house, parts, describe(house, PART_COUNT, parts), 16};
  radiators_Plan plan = checked_plan_with_reserve(&building, 0.05, product_pressure);
  const radiators_F64OrNone *settings = plan.settings.data;
  EXPECT(settings[0].value == 2 && fabs(plan.prediction.power / 3.6e6 - 5.6) < 0.05);
  EXPECT(settings[HALL].value == 3 && settings[LOUNGE].value == 6 && settings[BATHROOM].value == 3);
  EXPECT(settings[FRONT_BEDROOM].value == 5 && settings[BACK_BEDROOM].value == 4 && settings[LOFT].value == 8);
  EXPECT(plan.below_target.size == 0 && plan.limit.radiator == LOFT);
  EXPECT(plan.limit.margin.is_some && fabs(plan.limit.margin.value - 9300) < 50);
  radiators_drop_Plan(&plan);

  question_count = 0;
  Result result = radiators_balance_with_reserve(&building.system, NAN, counted, house);
  EXPECT(result.kind == radiators_PlanOrInvalidOrUnsolved_failed && question_count == 0);
  EXPECT(result.failed.kind == radiators_InvalidOrUnsolved_Invalid);
  expect_text(radiators_explain_invalid(&result.failed.Invalid), "the reserve has to be a number from 0 to 1");
}

// The pump's speed is its pressure at no flow, in kPa.
static double in_kilopascals(void *context, int64_t part, radiators_F64OrNone setting, double flow) {
  if (part != 0) return product_pressure(context, part, setting, flow);
  return 1000 * setting.value * (1 - pow(flow / ((const Product *)context)->flow, 2));
}

// The pump lists a hundred speeds, each a thousand times. The lowest is off.
static void test_the_most_choices(int floors, int rooms) {
  enum { LISTED = 100000 };
  static double speeds[LISTED];
  for (int at = 0; at < LISTED; at++) speeds[at] = at * 37 % 100;
  Building building = build(floors, rooms, 0, false);
  building.products[0].has_speeds = true;
  building.parts[0].kind = (radiators_Kind){.kind = radiators_Kind_pump_with_speeds, .pump_with_speeds = {speeds, LISTED, 0}};
  clock_t start = clock();
  radiators_Plan plan = checked_plan(&building, in_kilopascals);
  printf("%d radiators, 100 choices: %.3f s\n", floors * rooms, (double)(clock() - start) / CLOCKS_PER_SEC);
  EXPECT(plan.choices.size == 100 && plan.prediction.shortfalls.size == 0);
  EXPECT(plan.choices.data[0].power == 0 && plan.choices.data[0].shortfalls.size == (size_t)(floors * rooms));
  for (size_t at = 0; at < plan.choices.size; at++) {
    const radiators_Choice *choice = &plan.choices.data[at];
    EXPECT(choice->speeds.data[0].value == at);
    EXPECT(choice->shortfalls.size > 0 || plan.prediction.power <= choice->power * 1.000001);
  }
  radiators_drop_Plan(&plan);
  demolish(&building);
}

int main(void) {
  setbuf(stdout, NULL);
  test_a_mistake_is_explained();
  test_missing_product_data_is_unsolved();
  test_a_stop_can_be_survived();
  test_a_dead_end_has_no_flow();
  test_radiators_in_series_are_throttled();
  test_a_towel_rail_with_no_valve_is_not_the_limit(false);
  test_a_towel_rail_with_no_valve_is_not_the_limit(true);
  test_the_example_is_limited_by_its_far_room_and_short_a_mark_tighter(1);
  test_the_example_is_limited_by_its_far_room_and_short_a_mark_tighter(3.6e6);  // Cubic metres a second.
  test_a_plain_pump_may_leave_its_speeds_unset();
  test_speeds_are_read_in_place_and_left_alone();
  test_threads_can_share_a_system();
  test_the_sample_keeps_a_twentieth_in_reserve();
  test_sizes();
  test_the_most_choices(5, 10);
  test_rounded_product_data_is_solved();
  puts("passed");
}
