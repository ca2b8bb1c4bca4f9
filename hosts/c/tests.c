// Calls the built library as the railway's trainer would.
#include <stdio.h>
#include <stdlib.h>
#include <string.h>
#include <time.h>
#include "firing.h"

#define EXPECT(condition) expect(condition, #condition, __LINE__)
#define ACCEPTED(call) EXPECT((call).kind == firing_NothingOrRefusal_ok)

static void expect(bool is_true, const char *what, int line) {
  if (is_true) return;
  printf("tests.c:%d: failed: %s\n", line, what);
  exit(1);
}

static bool is_refused(firing_NothingOrRefusal result, firing_Refusal reason) {
  return result.kind == firing_NothingOrRefusal_failed && result.failed == reason;
}

static firing_Run begin(firing_Setup setup) {
  firing_RunOrRefusal made = firing_Run_new(&setup);
  EXPECT(made.kind == firing_RunOrRefusal_ok);
  return made.ok;
}

static firing_Setup setup_with(int64_t pressure_kpa, int64_t level_mm, int64_t each_patch_g) {
  firing_Setup setup = firing_usual_setup();
  setup.pressure_kpa = pressure_kpa;
  setup.level_mm = level_mm;
  setup.each_patch_g = each_patch_g;
  return setup;
}

// Takes the train onto a hill, with the door on a crack.
static void climb(firing_Run *run, int64_t gradient, int64_t regulator, int64_t cutoff) {
  ACCEPTED(firing_Run_move(run, firing_Control_door, 15));
  ACCEPTED(firing_Run_move(run, firing_Control_regulator, regulator));
  ACCEPTED(firing_Run_move(run, firing_Control_cutoff, cutoff));
  ACCEPTED(firing_Run_set_gradient(run, gradient));
}

// A copy of a debrief's first finding, which needn't be freed. It has a link at most for each cause.
typedef struct {
  firing_Shortage shortage;
  firing_Link links[firing_Cause_unready_for_fall + 1];

  // The processor's time for the whole debrief, so other work on the machine matters little.
  clock_t took;
} Debrief;

// Debriefs a run and frees it. It has to have so many findings, and the first so many links.
#define FINISH(run, finding_count, link_count) finish(run, finding_count, link_count, __LINE__)

static Debrief finish(firing_Run *run, size_t finding_count, size_t link_count, int line) {
  clock_t start = clock();
  firing_FindingList findings = firing_Run_debrief(run);
  Debrief debrief = {.took = clock() - start};
  expect(findings.size == finding_count, "the number of findings", line);
  expect(findings.data[0].links.size == link_count, "the number of links", line);

  debrief.shortage = findings.data[0].shortage;
  for (size_t i = 0; i < link_count; i++) debrief.links[i] = findings.data[0].links.data[i];
  firing_drop_FindingList(&findings);
  firing_drop_Run(run);
  return debrief;
}

static int64_t all_coal(const firing_Readings *now) {
  return now->coal_g.bunker + now->coal_g.grate + now->coal_g.burnt + now->coal_g.smoke;
}

static int64_t all_water(const firing_Readings *now) {
  const firing_WaterAccount *water = &now->water_g;
  return water->tank + water->boiler + water->cylinders + water->blower + water->safety_valve +
         water->melted_plug;
}

static void bad_numbers_are_refused(void) {
  firing_Setup blank = {0};
  firing_RunOrRefusal made = firing_Run_new(&blank);
  EXPECT(made.kind == firing_RunOrRefusal_failed && made.failed == firing_Refusal_bad_set_pressure);

  firing_Run run = begin(firing_usual_setup());
  EXPECT(is_refused(firing_Run_shovel(&run, 0, 5000), firing_Refusal_door_shut));
  EXPECT(is_refused(firing_Run_shovel(&run, firing_patch_count, 5000), firing_Refusal_bad_patch));
  EXPECT(is_refused(firing_Run_shovel(&run, 0, INT64_MAX), firing_Refusal_not_enough_coal));
  EXPECT(is_refused(firing_Run_move(&run, firing_Control_door, 101), firing_Refusal_bad_percent));
  EXPECT(is_refused(firing_Run_set_gradient(&run, INT64_MIN), firing_Refusal_bad_gradient));
  EXPECT(is_refused(firing_Run_set_train_weight(&run, -1), firing_Refusal_bad_weight));
  EXPECT(is_refused(firing_Run_advance(&run, -1), firing_Refusal_bad_seconds));

  const char *wanted = "the firehole door is shut";
  firing_Str why = firing_describe_refusal(firing_Refusal_door_shut);
  EXPECT(why.size == strlen(wanted) && memcmp(why.data, wanted, why.size) == 0);
  firing_drop_Run(&run);
}

static void a_standing_engine_blows_off(void) {
  firing_Run run = begin(firing_usual_setup());
  ACCEPTED(firing_Run_move(&run, firing_Control_blower, 80));
  ACCEPTED(firing_Run_advance(&run, 300));

  firing_Readings now = firing_Run_readings(&run);
  EXPECT(now.water_g.safety_valve > 0 && now.pressure_kpa < 1560);
  EXPECT(all_water(&now) == 15000000 && all_coal(&now) == 3144000);
  firing_drop_Run(&run);
}

static void low_water_is_linked_to_the_summit(void) {
  firing_Run run = begin(setup_with(1450, 105, 12000));
  ACCEPTED(firing_Run_advance(&run, 30));
  ACCEPTED(firing_Run_set_gradient(&run, -20));
  ACCEPTED(firing_Run_advance(&run, 5));

  Debrief debrief = FINISH(&run, 1, 1);
  firing_Link link = debrief.links[0];
  EXPECT(debrief.shortage.supply == firing_Supply_water);
  EXPECT(link.cause == firing_Cause_downhill && link.gain == 60);
  EXPECT(link.deed.is_some && link.deed.value.second == 30);
  EXPECT(link.deed.value.action.kind == firing_Action_gradient && link.deed.value.action.gradient == -20);
}

static void a_link_about_a_fall_gives_the_glass(void) {
  firing_Run run = begin(setup_with(1550, 220, 25000));
  ACCEPTED(firing_Run_advance(&run, 300));
  ACCEPTED(firing_Run_set_gradient(&run, -70));
  ACCEPTED(firing_Run_move(&run, firing_Control_brake, 100));
  ACCEPTED(firing_Run_advance(&run, 20));

  Debrief debrief = FINISH(&run, 1, 2);
  const firing_Link *links = debrief.links;
  EXPECT(links[0].cause == firing_Cause_downhill && !links[0].gauge_percent.is_some);
  EXPECT(links[1].cause == firing_Cause_unready_for_fall && links[1].gain == 37);
  EXPECT(links[1].gauge_percent.is_some && links[1].gauge_percent.value == 100);
}

static void small_lapses_share_a_link(void) {
  firing_Run run = begin(setup_with(1550, 240, 22000));
  ACCEPTED(firing_Run_move(&run, firing_Control_door, 15));
  ACCEPTED(firing_Run_move(&run, firing_Control_blower, 40));
  ACCEPTED(firing_Run_advance(&run, 420));
  ACCEPTED(firing_Run_move(&run, firing_Control_blower, 0));
  climb(&run, 18, 100, 40);
  for (int second = 420; second < 900; second++) {
    bool is_open = second >= 480 && (second - 480) % 90 < 30;
    ACCEPTED(firing_Run_move(&run, firing_Control_door, is_open ? 100 : 15));
    ACCEPTED(firing_Run_advance(&run, 1));
  }

  firing_Link link = FINISH(&run, 1, 2).links[1];
  EXPECT(link.cause == firing_Cause_door_left_open && link.stretch_count == 3);
  EXPECT(link.from_second == 670 && link.to_second == 869 && link.gain == 50);
}

static void a_remedy_that_would_melt_the_plug_says_when(void) {
  firing_Setup setup = setup_with(1450, 120, 9000);
  setup.tank_g = 0;
  setup.train_kg = 170000;
  firing_Run run = begin(setup);
  climb(&run, 18, 100, 32);
  ACCEPTED(firing_Run_advance(&run, 600));

  firing_Link link = FINISH(&run, 1, 1).links[0];
  EXPECT(link.plug_melts_at.is_some && link.plug_melts_at.value == 526);
}

// The injector stays on all the way up a hill, with too little water to shut it off for long.
static void a_link_holds_the_feed_that_it_keeps_at_a_low_level(void) {
  firing_Run run = begin(firing_usual_setup());
  climb(&run, 10, 100, 35);
  ACCEPTED(firing_Run_move(&run, firing_Control_injector, 100));
  for (int shovelful = 0; shovelful < 90; shovelful++) {
    ACCEPTED(firing_Run_shovel(&run, shovelful % firing_patch_count, 5000));
    ACCEPTED(firing_Run_advance(&run, 10));
  }

  firing_Link link = FINISH(&run, 1, 1).links[0];
  EXPECT(link.needs_feed_when_low && !link.more_feed_from.is_some);
}

static void a_link_holds_the_second_from_which_it_needs_more_feed(void) {
  firing_Setup setup = setup_with(1450, 100, 22000);
  setup.train_kg = 120000;
  firing_Run run = begin(setup);
  climb(&run, 15, 60, 35);
  ACCEPTED(firing_Run_move(&run, firing_Control_damper, 10));
  ACCEPTED(firing_Run_advance(&run, 180));
  ACCEPTED(firing_Run_set_gradient(&run, -20));
  ACCEPTED(firing_Run_move(&run, firing_Control_regulator, 0));
  ACCEPTED(firing_Run_move(&run, firing_Control_brake, 12));
  ACCEPTED(firing_Run_advance(&run, 300));

  firing_Link link = FINISH(&run, 2, 1).links[0];
  EXPECT(link.more_feed_from.is_some && link.more_feed_from.value == 180);
  EXPECT(!link.needs_more_feed && !link.needs_feed_when_low);
}

// Shortages come as often as they can be told apart, each with fifteen stretches without feed before
// it. There's no steam to work the injector, so only the fall is blamed.
static void a_day_of_shortages_is_explained(void) {
  firing_Setup setup = {.set_pressure_kpa = 1550, .level_mm = 90};
  firing_Run run = begin(setup);
  for (int second = 0; second < 24 * 3600; second++) {
    ACCEPTED(firing_Run_set_gradient(&run, second % 61 == 0 ? -20 : 0));
    ACCEPTED(firing_Run_move(&run, firing_Control_injector, second % 61 == 0 ? 0 : 100));
    ACCEPTED(firing_Run_advance(&run, 1));
  }

  firing_FindingList findings = firing_Run_debrief(&run);
  EXPECT(findings.size == 1417);
  for (size_t i = 0; i < findings.size; i++) EXPECT(findings.data[i].links.size == 1);
  firing_drop_FindingList(&findings);
  firing_drop_Run(&run);
}

// One long shortage, with as many falls and stretches without feed as can be told apart. Only the
// last fall does any harm.
static void six_hours_of_lapses_are_sifted(void) {
  firing_Setup setup = {.set_pressure_kpa = 1550, .level_mm = 40};
  firing_Run run = begin(setup);
  const int last = 354 * 61;
  for (int second = 0; second <= last; second++) {
    ACCEPTED(firing_Run_set_gradient(&run, second == last ? -10 : second % 61 == 0 ? -5 : 0));
    ACCEPTED(firing_Run_move(&run, firing_Control_injector, second % 61 == 0 ? 0 : 100));
    ACCEPTED(firing_Run_advance(&run, 1));
  }

  firing_Link link = FINISH(&run, 1, 1).links[0];
  EXPECT(link.from_second == last && link.stretch_count == 1 && link.gain == 30);
}

// The fall wavers in every second for an hour and a quarter, and is steep in the last second.
static void an_hour_of_gradients_is_sifted(void) {
  firing_Setup setup = {.set_pressure_kpa = 1550, .level_mm = 60};
  firing_Run run = begin(setup);
  for (int second = 0; second < 4500; second++) {
    int fall = second == 4499 ? 15 : (second < 900 ? 1 : 5) + second % 2;
    ACCEPTED(firing_Run_set_gradient(&run, -fall));
    ACCEPTED(firing_Run_advance(&run, 1));
  }

  Debrief debrief = FINISH(&run, 1, 1);
  firing_Link link = debrief.links[0];
  EXPECT(debrief.took < CLOCKS_PER_SEC && debrief.shortage.first.second == 901);
  EXPECT(link.from_second == 4499 && link.stretch_count == 1 && link.gain == 45);
}

// Water is low for an hour with steam to spare, while the injector and the blower move in every
// second. It's worst on a fall at the end.
static void an_hour_before_a_fall_is_sifted(void) {
  firing_Run run = begin(setup_with(1550, 60, 25000));
  for (int second = 0; second < 4500; second++) {
    bool wants_water = firing_Run_readings(&run).true_level_mm < (second < 850 ? 60 : 40);
    ACCEPTED(firing_Run_move(&run, firing_Control_injector, (wants_water ? 60 : 0) + second % 2));
    ACCEPTED(firing_Run_move(&run, firing_Control_blower, 30 + second % 2));
    ACCEPTED(firing_Run_set_gradient(&run, second == 4499 ? -12 : second < 900 ? 0 : -1 - second % 2));
    ACCEPTED(firing_Run_advance(&run, 1));
  }

  Debrief debrief = FINISH(&run, 1, 4);
  EXPECT(debrief.took < CLOCKS_PER_SEC);
  EXPECT(debrief.shortage.worst.second - debrief.shortage.first.second >= 3500);
  EXPECT(debrief.links[1].cause == firing_Cause_unready_for_fall && debrief.links[1].gain == 96);
}

// Steam is short for an hour, in which one control moves in every second. It's worst at the end.
static void an_hour_of_fidgeting_is_sifted(firing_Control control, firing_Cause cause, int from_second) {
  firing_Setup setup = firing_usual_setup();
  setup.each_patch_g = 22000;
  setup.tank_g = 50000000;
  setup.train_kg = 50000;
  firing_Run run = begin(setup);
  for (int second = 0; second < 4600; second++) {
    bool is_late = second >= 4400;
    int64_t settings[firing_Control_gauge_cocks] = {
        [firing_Control_regulator] = second < 900 ? 20 : 60,
        [firing_Control_cutoff] = is_late ? 90 : 45,
        [firing_Control_damper] = is_late ? 10 : 65,
        [firing_Control_injector] = is_late ? 100 : firing_Run_readings(&run).true_level_mm < 150 ? 70 : 2,
        [firing_Control_door] = is_late ? 100 : 30};
    settings[control] -= second % 2;
    for (int each = 0; each < firing_Control_gauge_cocks; each++) {
      ACCEPTED(firing_Run_move(&run, each, settings[each]));
    }
    ACCEPTED(firing_Run_set_gradient(&run, second < 900 ? 0 : 8));
    if (second % 20 == 0) ACCEPTED(firing_Run_shovel(&run, second / 20 % firing_patch_count, 5000));
    ACCEPTED(firing_Run_advance(&run, 1));
  }

  Debrief debrief = FINISH(&run, 1, 4);
  EXPECT(debrief.took < CLOCKS_PER_SEC);
  EXPECT(debrief.shortage.worst.second - debrief.shortage.first.second >= 3600);
  int64_t found = -1;
  for (size_t i = 0; i < 4; i++) {
    if (debrief.links[i].cause == cause) found = debrief.links[i].from_second;
  }
  EXPECT(found == from_second);
}

static void the_hill_is_seen_ahead(void) {
  firing_Section hill[] = {
      {.metre = 0, .gradient = 0, .regulator = 25, .cutoff = 25, .brake = 0},
      {.metre = 2000, .gradient = 20, .regulator = 100, .cutoff = 35, .brake = 0},
      {.metre = 6000, .gradient = -20, .regulator = 0, .cutoff = 25, .brake = 14}};
  firing_Run run = begin(firing_usual_setup());
  firing_OutlookOrRefusal answer = firing_Run_look_ahead(&run, (firing_SectionSlice){hill, 3}, 120);
  EXPECT(answer.kind == firing_OutlookOrRefusal_ok && answer.ok.kind == firing_Outlook_in_time);
  EXPECT(answer.ok.in_time.left_alone.supply == firing_Supply_steam && answer.ok.in_time.start_by == 273);

  const char *wanted = "Left alone, steam runs short in 8 minutes, at 3,725 m. Start within 4 minutes.\n";
  firing_Text text = firing_describe_outlook(&answer.ok);
  EXPECT(text.size == strlen(wanted) && memcmp(text.data, wanted, text.size) == 0);
  firing_drop_Text(&text);

  answer = firing_Run_look_ahead(&run, (firing_SectionSlice){NULL, 0}, INT64_MAX);
  EXPECT(answer.kind == firing_OutlookOrRefusal_ok && answer.ok.kind == firing_Outlook_clear);

  hill[2].brake = INT64_MIN;
  answer = firing_Run_look_ahead(&run, (firing_SectionSlice){hill, 3}, 120);
  EXPECT(answer.kind == firing_OutlookOrRefusal_failed && answer.failed == firing_Refusal_bad_percent);
  firing_drop_Run(&run);
}

// After a day in the station with a restless door, the line has a section for each metre. Its fall
// comes in the last minute of the 15, so most of the starts that there are have to be tried.
static void a_long_line_is_answered_within_half_a_second(void) {
  firing_Setup setup = firing_usual_setup();
  setup.tank_g = 50000000;
  setup.bunker_g = 19000000;
  firing_Run run = begin(setup);
  const int day = 24 * 3600;
  for (int second = 0, shovelfuls = 0; second < day; second++) {
    firing_Readings now = firing_Run_readings(&run);
    ACCEPTED(firing_Run_move(&run, firing_Control_door, 15 + second % 2));
    ACCEPTED(firing_Run_move(&run, firing_Control_injector, now.true_level_mm < 200 && second < day - 1 ? 30 : 0));
    if (now.coal_g.grate < 240000) ACCEPTED(firing_Run_shovel(&run, shovelfuls++ % firing_patch_count, 2000));
    ACCEPTED(firing_Run_advance(&run, 1));
  }

  static firing_Section line[10000];
  for (int metre = 0; metre < 10000; metre++) {
    line[metre] = (firing_Section){
        .metre = metre, .gradient = metre < 9999 ? 0 : -30, .regulator = 25 + metre % 2, .cutoff = 25};
  }

  clock_t start = clock();
  firing_OutlookOrRefusal answer = firing_Run_look_ahead(&run, (firing_SectionSlice){line, 10000}, day + 270);
  EXPECT(clock() - start < CLOCKS_PER_SEC / 2);
  EXPECT(answer.kind == firing_OutlookOrRefusal_ok && answer.ok.kind == firing_Outlook_in_time);
  EXPECT(answer.ok.in_time.start_by > day + 750 && answer.ok.in_time.asked_at == day);
  firing_drop_Run(&run);
}

static int64_t below(int64_t limit) {
  static uint64_t state = 1;
  state = state * 6364136223846793005u + 1442695040888963407u;
  return (int64_t)(state >> 33) % limit;
}

// Each engine gets a day in which something is done at random in every second.
static void the_rules_hold_through_a_wild_day(firing_Setup setup, int64_t steepest) {
  firing_Run run = begin(setup);
  firing_Readings first = firing_Run_readings(&run);
  for (int second = 0; second < 24 * 3600; second++) {
    int64_t choice = below(20);
    if (choice < 2) firing_Run_shovel(&run, below(firing_patch_count), below(6000));
    else if (choice < 4) ACCEPTED(firing_Run_set_gradient(&run, below(2 * steepest + 1) - steepest));
    else ACCEPTED(firing_Run_move(&run, below(firing_Control_gauge_cocks + 1), below(101)));
    ACCEPTED(firing_Run_advance(&run, 1));

    firing_Readings now = firing_Run_readings(&run);
    EXPECT(all_coal(&now) == all_coal(&first) && all_water(&now) == all_water(&first));
    EXPECT(now.pressure_kpa <= setup.set_pressure_kpa + (now.is_safety_valve_open ? 50 : 0));
    EXPECT(now.is_water_low == (now.true_level_mm < firing_low_water_mm));
  }

  firing_FindingList findings = firing_Run_debrief(&run);
  for (size_t i = 0; i < findings.size; i++) {
    firing_Text text = firing_describe_finding(&findings.data[i]);
    EXPECT(text.size > 0 && text.data[text.size - 1] == '\n');
    firing_drop_Text(&text);
  }
  firing_drop_FindingList(&findings);
  firing_drop_Run(&run);
}

int main(void) {
  bad_numbers_are_refused();
  a_standing_engine_blows_off();
  low_water_is_linked_to_the_summit();
  a_link_about_a_fall_gives_the_glass();
  small_lapses_share_a_link();
  a_remedy_that_would_melt_the_plug_says_when();
  a_link_holds_the_feed_that_it_keeps_at_a_low_level();
  a_link_holds_the_second_from_which_it_needs_more_feed();
  the_hill_is_seen_ahead();
  a_long_line_is_answered_within_half_a_second();
  a_day_of_shortages_is_explained();
  six_hours_of_lapses_are_sifted();
  an_hour_of_gradients_is_sifted();
  an_hour_before_a_fall_is_sifted();

  // Trying every movement gives the same starts, except that the injector's is 21 seconds earlier.
  an_hour_of_fidgeting_is_sifted(firing_Control_door, firing_Cause_door_left_open, 4430);
  an_hour_of_fidgeting_is_sifted(firing_Control_damper, firing_Cause_damper_shut, 4045);
  an_hour_of_fidgeting_is_sifted(firing_Control_cutoff, firing_Cause_long_cutoff, 4412);
  an_hour_of_fidgeting_is_sifted(firing_Control_injector, firing_Cause_water_under_load, 4324);

  firing_Setup largest = {
      .set_pressure_kpa = 1800, .pressure_kpa = 1800, .level_mm = 350, .tank_g = 50000000,
      .bunker_g = 19400000, .each_patch_g = 50000, .train_kg = 10000000};
  firing_Setup smallest = {.set_pressure_kpa = 800};
  the_rules_hold_through_a_wild_day(firing_usual_setup(), 25);
  the_rules_hold_through_a_wild_day(largest, 100);
  the_rules_hold_through_a_wild_day(smallest, 100);
  puts("The C tests passed.");
}
