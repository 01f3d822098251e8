#include "hardware.h"
#include <stdio.h>
#include <stdlib.h>

enum { MAINS_CELSIUS = 15, TOO_HOT_CELSIUS = 65 };

static void halt_unless(bool is_safe, const char *danger) {
  if (is_safe) return;
  fprintf(stderr, "the simulated washer isn't safe: %s\n", danger);
  exit(1);
}

static void check_safety(const Hardware *hardware) {
  halt_unless(!hardware->heater_on || hardware->litres >= FULL_LITRES,
              "it's heating a drum that isn't full");
  halt_unless(hardware->door_locked ||
                  (is_all_off(hardware) && hardware->litres == 0 && hardware->drum_rpm == 0),
              "its door is unlocked while it's in use");
  halt_unless(hardware->litres < FULL_LITRES + 1, "it's overflowing");
  halt_unless(hardware->celsius < TOO_HOT_CELSIUS, "its water is too hot");
}

void hardware_tick(Hardware *hardware) {
  check_safety(hardware);

  if (hardware->inlet_open && !hardware->mains_dry) hardware->litres += 0.0625;
  if (hardware->pump_on && !hardware->drain_blocked) {
    hardware->litres = hardware->litres > 0.125 ? hardware->litres - 0.125 : 0;
  }
  hardware->litres -= hardware->leak_litres_a_tick;
  if (hardware->litres < 0) hardware->litres = 0;

  if (hardware->heater_on && !hardware->heater_broken) hardware->celsius += 0.011;
  hardware->celsius -= (hardware->celsius - MAINS_CELSIUS) / 40000;
  if (hardware->litres == 0) hardware->celsius = MAINS_CELSIUS;

  double gap = hardware->motor_rpm - hardware->drum_rpm;
  hardware->drum_rpm += gap > 5 ? 5 : gap < -5 ? -5 : gap;
}
