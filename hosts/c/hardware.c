#include "hardware.h"
#include "check.h"

enum { MAINS_CELSIUS = 15 };

void hardware_tick(Hardware *hardware) {
  CHECK(!hardware->heater_on || hardware->litres >= FULL_LITRES);
  CHECK(hardware->door_locked ||
        (is_all_off(hardware) && hardware->litres == 0 && hardware->drum_rpm == 0));
  CHECK(hardware->litres < FULL_LITRES + 1 && hardware->celsius < 65);

  if (hardware->inlet_open && !hardware->mains_dry) hardware->litres += 0.0625;
  if (hardware->pump_on && !hardware->drain_blocked) {
    hardware->litres = hardware->litres > 0.125 ? hardware->litres - 0.125 : 0;
  }
  hardware->litres -= hardware->leak_litres_a_tick;
  if (hardware->litres < 0) hardware->litres = 0;

  if (hardware->heater_on && !hardware->heater_broken) hardware->celsius += 0.011;
  hardware->celsius -= (hardware->celsius - MAINS_CELSIUS) / 40000;
  if (hardware->litres == 0) hardware->celsius = MAINS_CELSIUS;

  double gap = hardware->motor_rpm - hardware->drum_rpm;
  hardware->drum_rpm += gap > 5 ? 5 : gap < -5 ? -5 : gap;
}
