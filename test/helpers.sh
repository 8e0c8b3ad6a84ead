# What the scripts here share. Each runs the built program, $PROGRAM, in an empty folder.
set -eu

fail() {
  echo "$1" >&2
  exit 1
}

# expect WHAT ACTUAL EXPECTED
expect() { [ "$2" = "$3" ] || fail "$1: got '$2', expected '$3'"; }

write_pipes() {
  awk 'BEGIN { print "id,length"; for (i = 1; i <= 400; i++) print "J" i ",9.5" }' > pipes.csv
}

# A whole day of ten noisy readings a second. Every half hour, the crew drills for 25 minutes,
# circulates for 2 and adds a pipe in 3. From noon, the recorded depth is a pipe short.
write_day() {
  awk 'BEGIN {
    print "time,hook_load,hoist_height,rotation,pump_flow,bit_depth"
    for (tick = 0; tick <= 864000; tick++) {
      t = tick / 10; s = t % 1800; drilled = s < 1500 ? 9.5 * s / 1500 : 9.5
      height = s < 1650 ? 10.5 - drilled : s < 1669 ? 1 + (s - 1650) / 2 : 10.5
      depth = (300 + int(t / 1800) - (t >= 43200)) * 9.5 - 10.5 + drilled
      printf "2027-01-%02d %02d:%02d:%04.1f,", 8 + int(t / 86400), int(t / 3600) % 24, int(t / 60) % 60, t % 60
      printf "%.1f,%.3f,", (s < 1620 ? 110 : 20) + rand() * 4, height + (rand() - 0.5) / 50
      printf "%d,%d,%.2f\n", (s < 1500 ? 120 : 0), (s < 1620 ? 2000 : 0), depth
    }
  }' > day.csv
}
