// Stands in for a sizing program's product data. Flows are in litres an hour, and pressures in pascals.
#ifndef PRODUCTS_H
#define PRODUCTS_H

#include <math.h>
#include "radiators.h"

typedef struct {
  const char *name;
  enum { PUMP, TUBE, BOILER, BYPASS, RADIATOR } type;
  int from, to;
  double pressure;      // What a pump adds at no flow, or a bypass valve opens at.
  double flow;          // The most that a pump delivers, or what a radiator needs.
  double bore, metres;  // A tube's inside diameter in millimetres, and its length.
  double kv;            // Cubic metres an hour at one bar.
  bool has_speeds;      // Whether a pump has the speeds below, in place of its one pressure.
} Product;

enum { MARK_COUNT = 8 };
static double valve_marks[MARK_COUNT] = {1, 2, 3, 4, 5, 6, 7, 8};
static const double valve_kvs[MARK_COUNT] = {0.05, 0.09, 0.14, 0.21, 0.31, 0.44, 0.62, 0.90};

enum { SPEED_COUNT = 3 };
static double pump_speeds[SPEED_COUNT] = {1, 2, 3};
static const double pump_pressures[SPEED_COUNT] = {20000, 35000, 60000};

static double kv_loss(double kv, double flow) { return 1e5 * pow(flow / 1000 / kv, 2); }

// Darcy's formula for smooth tube and water at 70 C. It jumps where the flow turns turbulent.
static double tube_loss(const Product *tube, double flow) {
  const double density = 978, viscosity = 4.1e-7;
  double bore = tube->bore / 1000, speed = flow / 3.6e6 / (M_PI * bore * bore / 4);
  double reynolds = speed * bore / viscosity;
  double friction = reynolds < 2300 ? 64 / reynolds : 0.316 / pow(reynolds, 0.25);
  return friction * tube->metres / bore * density * speed * speed / 2;
}

// Answers the library's questions. The context is the array of products.
static double product_pressure(void *context, int64_t part, radiators_F64OrNone setting, double flow) {
  const Product *product = (const Product *)context + part;
  switch (product->type) {
    case PUMP: {
      double at_rest = product->has_speeds ? pump_pressures[(int)setting.value - 1] : product->pressure;
      return at_rest * (1 - pow(flow / product->flow, 2));
    }
    case TUBE: return tube_loss(product, flow);
    case BOILER: return kv_loss(product->kv, flow);
    case BYPASS: return product->pressure + kv_loss(product->kv, flow);
    case RADIATOR:
      return kv_loss(product->kv, flow) + (setting.is_some ? kv_loss(valve_kvs[(int)setting.value - 1], flow) : 0);
  }
  return NAN;
}

// Fills in a part for each product, and returns the system that they make.
static radiators_System describe(const Product *products, size_t count, radiators_Part *parts) {
  for (size_t at = 0; at < count; at++) {
    radiators_Kind kind = {.kind = radiators_Kind_pipe};
    if (products[at].type == PUMP) kind.kind = radiators_Kind_pump;
    if (products[at].has_speeds) {
      kind.kind = radiators_Kind_pump_with_speeds;
      kind.pump_with_speeds = (radiators_F64List){pump_speeds, SPEED_COUNT, 0};
    }
    if (products[at].type == RADIATOR) {
      kind.kind = radiators_Kind_radiator;
      kind.radiator = (radiators_Radiator){.need = products[at].flow, .marks = {valve_marks, MARK_COUNT, 0}};
    }
    parts[at] = (radiators_Part){.from = products[at].from, .to = products[at].to, .kind = kind};
  }
  return (radiators_System){.parts = {parts, count, 0}, .tolerance = 0.01};
}

#endif
