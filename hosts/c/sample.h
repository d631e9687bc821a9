// The sample house, which has three bedrooms and a loft.
#ifndef SAMPLE_H
#define SAMPLE_H

#include "products.h"

// Junctions 1 to 5 are along the flow pipe, and 11 to 15 are their partners on the return.
static Product house[] = {
  {"pump", PUMP, 0, 1, .has_speeds = true, .flow = 2000},
  {"boiler", BOILER, 11, 0, .kv = 2.5},
  {"bypass", BYPASS, 1, 11, .pressure = 30000, .kv = 2},
  {"main flow", TUBE, 1, 2, .bore = 20.2, .metres = 4},
  {"main return", TUBE, 12, 11, .bore = 20.2, .metres = 4},
  {"Hall", RADIATOR, 2, 12, .flow = 45, .kv = 2},
  {"Lounge", RADIATOR, 2, 12, .flow = 150, .kv = 2},
  {"riser flow", TUBE, 2, 3, .bore = 13.6, .metres = 9},
  {"riser return", TUBE, 13, 12, .bore = 13.6, .metres = 9},
  {"Bathroom", RADIATOR, 3, 13, .flow = 40, .kv = 2},
  {"Front bedroom", RADIATOR, 3, 13, .flow = 90, .kv = 2},
  {"landing flow", TUBE, 3, 4, .bore = 13.6, .metres = 7},
  {"landing return", TUBE, 14, 13, .bore = 13.6, .metres = 7},
  {"Back bedroom", RADIATOR, 4, 14, .flow = 70, .kv = 2},
  {"loft flow", TUBE, 4, 5, .bore = 8.6, .metres = 9},
  {"loft return", TUBE, 15, 14, .bore = 8.6, .metres = 9},
  {"Loft", RADIATOR, 5, 15, .flow = 110, .kv = 2},
};
enum { PART_COUNT = sizeof house / sizeof *house };

#endif
