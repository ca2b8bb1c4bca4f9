// Calls the built library as the railway's trainer would.
#include <stdio.h>
#include <stdlib.h>
#include <string.h>
#include "firing.h"

#define EXPECT(condition) expect(condition, #condition, __LINE__)
#define ACCEPTED(call) EXPECT((call).kind == firing_NothingOrRefusal_ok)

static void expect(bool is_true, const char *what, int line) {
  if (is_true) return;
  printf("tests.c:%d: failed: %s\n", line, what);
  exit(1);
}

static bool is_refused(firing_NothingOrRefusal result, firing_Refusal reason) {
  return result.kind == firing_NothingOrRefusal_failed && result.failed == reason;
}

static firing_Run begin(firing_Setup setup) {
  firing_RunOrRefusal made = firing_Run_new(&setup);
  EXPECT(made.kind == firing_RunOrRefusal_ok);
  return made.ok;
}

static int64_t all_coal(const firing_Readings *now) {
  return now->coal_g.bunker + now->coal_g.grate + now->coal_g.burnt + now->coal_g.smoke;
}

static int64_t all_water(const firing_Readings *now) {
  const firing_WaterAccount *water = &now->water_g;
  return water->tank + water->boiler + water->cylinders + water->blower + water->safety_valve +
         water->melted_plug;
}

static void bad_numbers_are_refused(void) {
  firing_Setup blank = {0};
  firing_RunOrRefusal made = firing_Run_new(&blank);
  EXPECT(made.kind == firing_RunOrRefusal_failed && made.failed == firing_Refusal_bad_set_pressure);

  firing_Run run = begin(firing_usual_setup());
  EXPECT(is_refused(firing_Run_shovel(&run, 0, 5000), firing_Refusal_door_shut));
  EXPECT(is_refused(firing_Run_shovel(&run, firing_patch_count, 5000), firing_Refusal_bad_patch));
  EXPECT(is_refused(firing_Run_shovel(&run, 0, INT64_MAX), firing_Refusal_not_enough_coal));
  EXPECT(is_refused(firing_Run_move(&run, firing_Control_door, 101), firing_Refusal_bad_percent));
  EXPECT(is_refused(firing_Run_set_gradient(&run, INT64_MIN), firing_Refusal_bad_gradient));
  EXPECT(is_refused(firing_Run_set_train_weight(&run, -1), firing_Refusal_bad_weight));
  EXPECT(is_refused(firing_Run_advance(&run, -1), firing_Refusal_bad_seconds));

  const char *wanted = "the firehole door is shut";
  firing_Str why = firing_describe_refusal(firing_Refusal_door_shut);
  EXPECT(why.size == strlen(wanted) && memcmp(why.data, wanted, why.size) == 0);
  firing_drop_Run(&run);
}

static void a_standing_engine_blows_off(void) {
  firing_Run run = begin(firing_usual_setup());
  ACCEPTED(firing_Run_move(&run, firing_Control_blower, 80));
  ACCEPTED(firing_Run_advance(&run, 300));

  firing_Readings now = firing_Run_readings(&run);
  EXPECT(now.water_g.safety_valve > 0 && now.pressure_kpa < 1560);
  EXPECT(all_water(&now) == 15000000 && all_coal(&now) == 3144000);
  firing_drop_Run(&run);
}

static int64_t below(int64_t limit) {
  static uint64_t state = 1;
  state = state * 6364136223846793005u + 1442695040888963407u;
  return (int64_t)(state >> 33) % limit;
}

// Each engine gets a day in which something is done at random in every second.
static void the_rules_hold_through_a_wild_day(firing_Setup setup, int64_t steepest) {
  firing_Run run = begin(setup);
  firing_Readings first = firing_Run_readings(&run);
  for (int second = 0; second < 24 * 3600; second++) {
    int64_t choice = below(20);
    if (choice < 2) firing_Run_shovel(&run, below(firing_patch_count), below(6000));
    else if (choice < 4) ACCEPTED(firing_Run_set_gradient(&run, below(2 * steepest + 1) - steepest));
    else ACCEPTED(firing_Run_move(&run, below(firing_Control_gauge_cocks + 1), below(101)));
    ACCEPTED(firing_Run_advance(&run, 1));

    firing_Readings now = firing_Run_readings(&run);
    EXPECT(all_coal(&now) == all_coal(&first) && all_water(&now) == all_water(&first));
    EXPECT(now.pressure_kpa <= setup.set_pressure_kpa + (now.is_safety_valve_open ? 50 : 0));
    EXPECT(now.is_water_low == (now.true_level_mm < firing_low_water_mm));
  }
  firing_drop_Run(&run);
}

int main(void) {
  bad_numbers_are_refused();
  a_standing_engine_blows_off();

  firing_Setup largest = {
      .set_pressure_kpa = 1800, .pressure_kpa = 1800, .level_mm = 350, .tank_g = 50000000,
      .bunker_g = 19400000, .each_patch_g = 50000, .train_kg = 10000000};
  firing_Setup smallest = {.set_pressure_kpa = 800};
  the_rules_hold_through_a_wild_day(firing_usual_setup(), 25);
  the_rules_hold_through_a_wild_day(largest, 100);
  the_rules_hold_through_a_wild_day(smallest, 100);
  puts("The C tests passed.");
}
