// Balances a three-bedroom house, and prints a sheet for the fitter.
// Usage: fitter [PUMP_KPA]
// With no argument, it chooses among the pump's three speeds.
#include <stdio.h>
#include <stdlib.h>
#include "sample.h"

static int report_failure(const radiators_InvalidOrUnsolved *failure) {
  bool is_invalid = failure->kind == radiators_InvalidOrUnsolved_Invalid;
  radiators_Text why = is_invalid ? radiators_explain_invalid(&failure->Invalid)
                                  : radiators_explain_unsolved(&failure->Unsolved);
  fprintf(stderr, "%s: %.*s\n", is_invalid ? "Invalid" : "Unsolved", (int)why.size, why.data);
  radiators_drop_Text(&why);
  return 1;
}

static void print_speeds(const radiators_Plan *plan) {
  const double units_per_watt = 3.6e6;  // The power is in pascals times litres an hour.
  printf("Set the pump to speed %g.\n\n", plan->settings.data[0].value);
  puts("Speed  Watts  Short rooms");
  for (size_t at = 0; at < plan->choices.size; at++) {
    const radiators_Choice *choice = &plan->choices.data[at];
    printf("%5g %6.1f  ", choice->speeds.data[0].value, choice->power / units_per_watt);
    for (size_t room = 0; room < choice->shortfalls.size; room++) {
      radiators_Shortfall shortfall = choice->shortfalls.data[room];
      printf("%s%s by %.3g l/h", room > 0 ? ", " : "", house[shortfall.part].name, shortfall.missing);
    }
    puts(choice->shortfalls.size == 0 ? "None" : "");
  }
  putchar('\n');
}

static void print_sheet(const radiators_Prediction *before, const radiators_Plan *plan) {
  puts("Radiator       Needs  Wide open  Set to  Gets (l/h)");
  for (size_t at = 0; at < PART_COUNT; at++) {
    if (house[at].type != RADIATOR) continue;
    printf("%-14s %5.0f %10.0f %7g %5.0f\n", house[at].name, house[at].flow, before->flows.data[at],
           plan->settings.data[at].value, plan->prediction.flows.data[at]);
  }

  putchar('\n');
  for (size_t at = 0; at < plan->prediction.shortfalls.size; at++) {
    radiators_Shortfall shortfall = plan->prediction.shortfalls.data[at];
    printf("%s is short by %.3g l/h.\n", house[shortfall.part].name, shortfall.missing);
  }

  const radiators_Limit *limit = &plan->limit;
  printf("%s limits the rest, ", house[limit->radiator].name);
  if (limit->spare_pressure < 0) puts("and can't get its flow even with its valve wide open.");
  else printf("with %.1f kPa to spare.\n", limit->spare_pressure / 1000);
  if (limit->margin.is_some) printf("Its margin at the needed flows is %.1f kPa.\n", limit->margin.value / 1000);
  else puts("Its margin at the needed flows couldn't be found.");
  for (size_t at = 0; at < limit->circuit.size; at++) {
    int64_t part = limit->circuit.data[at];
    printf("  %-14s %+5.1f kPa\n", house[part].name, -plan->prediction.drops.data[part] / 1000);
  }
}

int main(int argc, char **argv) {
  if (argc > 1) {
    char *end;
    house[0].has_speeds = false;
    house[0].pressure = 1000 * strtod(argv[1], &end);
    if (argc > 2 || *end || !(house[0].pressure > 0)) {
      fputs("Usage: fitter [PUMP_KPA]\n", stderr);
      return 2;
    }
  }

  radiators_Part parts[PART_COUNT];
  radiators_System system = describe(house, PART_COUNT, parts);

  radiators_PlanOrInvalidOrUnsolved plan = radiators_balance(&system, product_pressure, house);
  if (plan.kind != radiators_PlanOrInvalidOrUnsolved_ok) return report_failure(&plan.failed);

  // The pump stays at the plan's speed.
  radiators_F64OrNone wide_open[PART_COUNT];
  for (size_t at = 0; at < PART_COUNT; at++) {
    wide_open[at] = plan.ok.settings.data[at];
    if (house[at].type == RADIATOR) wide_open[at].value = valve_marks[MARK_COUNT - 1];
  }

  int status = 0;
  radiators_PredictionOrInvalidOrUnsolved before =
    radiators_predict(&system, (radiators_F64OrNoneSlice){wide_open, PART_COUNT}, product_pressure, house);
  if (before.kind == radiators_PredictionOrInvalidOrUnsolved_ok) {
    if (house[0].has_speeds) print_speeds(&plan.ok);
    print_sheet(&before.ok, &plan.ok);
    radiators_drop_Prediction(&before.ok);
  } else {
    status = report_failure(&before.failed);
  }
  radiators_drop_Plan(&plan.ok);
  return status;
}
