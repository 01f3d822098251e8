// A simulated washer, in place of the valves, motor, sensors and door lock.
#ifndef HARDWARE_H
#define HARDWARE_H

#include <stdbool.h>

enum { TICK_MS = 100, FULL_LITRES = 60 };

typedef struct {
  // What the firmware sets. The motor turns left when it's negative.
  bool inlet_open, pump_on, heater_on, door_locked;
  int motor_rpm;

  // What the sensors read.
  double litres, celsius, drum_rpm;
  bool door_open;

  // Trouble that a test can arrange. Each redistribution of the load takes one lump away.
  bool heater_broken, mains_dry, drain_blocked;
  int lumps;
  double leak_litres_a_tick;
} Hardware;

// Lets TICK_MS pass. It ends the program if the firmware has done something dangerous.
void hardware_tick(Hardware *hardware);

static inline bool is_all_off(const Hardware *hardware) {
  return !hardware->inlet_open && !hardware->pump_on && !hardware->heater_on &&
         hardware->motor_rpm == 0;
}

#endif
