// Takes the same train over the same hill twice: once with a fireman who prepares early, and
// once with one who waits for the gauges to fall. Then it asks, on the way to another hill, how long
// the fire can be left. This file stands in for the railway's trainer.
#include <stdio.h>
#include <stdlib.h>
#include "firing.h"

// The line is level, then climbs at 1 in 50, and then falls at 1 in 100. These are metres.
enum { FOOT = 3000, SUMMIT = 9000, END = 11000 };

// The train waits in the station for this many seconds.
enum { DEPARTURE = 120 };

// What a fireman wants at this moment.
typedef struct {
  bool coal;
  int injector, blower;
} Wants;

static void give_up(firing_Refusal refusal) {
  firing_Str why = firing_describe_refusal(refusal);
  fprintf(stderr, "Refused: %.*s\n", (int)why.size, why.data);
  exit(1);
}

static void check(firing_NothingOrRefusal result) {
  if (result.kind != firing_NothingOrRefusal_ok) give_up(result.failed);
}

static firing_Run begin(void) {
  firing_Setup setup = firing_usual_setup();
  firing_RunOrRefusal made = firing_Run_new(&setup);
  if (made.kind != firing_RunOrRefusal_ok) give_up(made.failed);
  return made.ok;
}

static int64_t metres(const firing_Readings *now) { return now->distance_mm / 1000; }

// Builds the fire and fills the boiler before the hill, and lets the fire down before the top.
static Wants prepare_early(const firing_Readings *now) {
  bool is_building = metres(now) < SUMMIT - 1500;
  int glass = metres(now) < FOOT ? 80 : metres(now) < SUMMIT ? 90 : 40;
  return (Wants){
      .coal = now->coal_g.grate < (is_building ? 300000 : 150000),
      .injector = now->gauge_percent < glass && now->pressure_kpa > 1400 ? 70 : 0,
      .blower = metres(now) < FOOT && now->pressure_kpa < 1500 ? 60 : 0};
}

// Does nothing while the gauges look well.
static Wants wait_and_see(const firing_Readings *now) {
  return (Wants){.coal = now->pressure_kpa < 1350, .injector = now->gauge_percent < 60 ? 100 : 0};
}

// The driver tries to keep to 25 miles an hour.
static void drive(firing_Run *run, const firing_Readings *now) {
  int64_t speed = now->speed_mm_per_s, gradient = now->gradient;
  int64_t regulator = (11000 - speed) / 25 + (gradient > 0 ? 60 : gradient == 0 ? 20 : 0);
  if (regulator < 0 || now->second < DEPARTURE) regulator = 0;
  check(firing_Run_move(run, firing_Control_regulator, regulator > 100 ? 100 : regulator));
  check(firing_Run_move(run, firing_Control_cutoff, speed < 5000 ? 60 : gradient > 0 ? 35 : 25));
  check(firing_Run_move(run, firing_Control_brake, speed > 11200 && gradient < 0 ? 20 : 0));
}

static int thinnest_patch(const firing_Readings *now) {
  const firing_PatchReading *patches = now->patches.data;
  int best = 0;
  for (int i = 1; i < firing_patch_count; i++) {
    if (patches[i].fresh_g + patches[i].burning_g < patches[best].fresh_g + patches[best].burning_g) best = i;
  }
  return best;
}

// Both firemen swing a shovel equally well, once in eight seconds, and leave the door on a crack.
static void tend(firing_Run *run, const firing_Readings *now, Wants wants) {
  bool is_firing = wants.coal && now->second % 8 == 0;
  check(firing_Run_move(run, firing_Control_door, is_firing ? 100 : now->smoke_percent > 0 ? 25 : 10));
  if (is_firing) check(firing_Run_shovel(run, thinnest_patch(now), 5000));
  check(firing_Run_move(run, firing_Control_injector, wants.injector));
  check(firing_Run_move(run, firing_Control_blower, wants.blower));
}

static void show(const firing_Readings *now) {
  printf("%3d %5.1f %5d %5.0f %5d%% %5d%% %7d %7d%s%s\n", (int)now->second / 60, now->distance_mm / 1e6,
         (int)now->pressure_kpa, now->speed_mm_per_s * 0.0036, (int)now->smoke_percent,
         (int)now->gauge_percent, (int)now->true_level_mm, (int)(now->coal_g.grate / 1000),
         now->is_safety_valve_open ? "  blowing off" : "", now->is_water_low ? "  LOW WATER" : "");
}

static void debrief(const firing_Run *run) {
  firing_FindingList findings = firing_Run_debrief(run);
  if (findings.size == 0) puts("Nothing ran short.");
  for (size_t i = 0; i < findings.size; i++) {
    firing_Text text = firing_describe_finding(&findings.data[i]);
    fwrite(text.data, 1, text.size, stdout);
    firing_drop_Text(&text);
  }
  firing_drop_FindingList(&findings);
}

static void make_trip(const char *title, Wants (*fireman)(const firing_Readings *)) {
  firing_Run made = begin(), *run = &made;

  printf("%s\nmin    km   kPa  km/h  smoke  glass true mm fire kg\n", title);
  firing_Readings now = firing_Run_readings(run);
  while (metres(&now) < END && now.second < 3600) {
    if (now.second % 120 == 0) show(&now);
    check(firing_Run_set_gradient(run, metres(&now) < FOOT ? 0 : metres(&now) < SUMMIT ? 20 : -10));
    drive(run, &now);
    tend(run, &now, fireman(&now));
    check(firing_Run_advance(run, 1));
    now = firing_Run_readings(run);
  }

  printf("Ran %d m in %d:%02d. Burnt %lld g of coal, and lost %lld g of steam by the safety valve.\n",
         (int)metres(&now), (int)now.second / 60, (int)now.second % 60, (long long)now.coal_g.burnt,
         (long long)now.water_g.safety_valve);
  debrief(run);
  firing_drop_Run(run);
}

// Nobody touches the fire, and the trainer asks each minute how long that can go on.
static void ask_along_the_line(void) {
  const firing_Section hill[] = {
      {.metre = 0, .gradient = 0, .regulator = 25, .cutoff = 25, .brake = 0},
      {.metre = 2000, .gradient = 20, .regulator = 100, .cutoff = 35, .brake = 0},
      {.metre = 6000, .gradient = -20, .regulator = 0, .cutoff = 25, .brake = 14}};
  firing_SectionSlice line = {hill, sizeof hill / sizeof hill[0]};
  firing_Run run = begin();

  puts("Asking how long the fire can be left");
  for (int minute = 0; minute <= 5; minute++) {
    firing_OutlookOrRefusal answer = firing_Run_look_ahead(&run, line, DEPARTURE);
    if (answer.kind != firing_OutlookOrRefusal_ok) give_up(answer.failed);
    firing_Text text = firing_describe_outlook(&answer.ok);
    printf("%d:00  %.*s", minute, (int)text.size, text.data);
    firing_drop_Text(&text);

    // The run doesn't keep the line, so the trainer drives. It's still on the first section at 5:00.
    if (minute * 60 == DEPARTURE) {
      check(firing_Run_move(&run, firing_Control_regulator, hill[0].regulator));
      check(firing_Run_move(&run, firing_Control_cutoff, hill[0].cutoff));
    }
    check(firing_Run_advance(&run, 60));
  }
  firing_drop_Run(&run);
}

int main(void) {
  make_trip("Looking ahead", prepare_early);
  puts("");
  make_trip("Waiting for the gauges", wait_and_see);
  puts("");
  ask_along_the_line();
}
