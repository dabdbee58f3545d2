#!/bin/sh
# Runs each command on a pool of 100 zones with 20 settings, over the longest run as entered, and
# over the longest in a trial.
set -eu
. "$(dirname "$0")/helpers.sh"

zones=100
settings=20
water='{"chlorine": 2, "ph": 7.4, "alkalinity": 100}'
ph='{"target": 7.4}'

{
  cat <<END
{
  "tested_at": "07:01",
  "opening_hours": [{"from": "07:00", "to": "21:00"}],
  "limits": {"chlorine": {"min": 1, "max": 3}, "ph": {"min": 7.2, "max": 7.6}},
  "visitors": [{"from": "09:00", "to": "15:00", "count": 300, "zone": "z1"}],
  "trials": [{"name": "week", "days": 7, "visitors_percent": 1000}],
  "sensor": {"delay_minutes": 30},
  "chlorine_pump": {"litres_per_hour": 40, "strength_g_per_litre": 140},
  "acid_pump": {"litres_per_hour": 40, "strength_mol_per_litre": 2.9},
  "zones": [
END
  for n in $(seq "$zones"); do
    echo "{\"name\": \"z$n\", \"volume_m3\": 30, \"flow_m3_per_hour\": 10, \"water_test\": $water},"
  done
  echo '], "mixing": ['
  for n in $(seq 2 "$zones"); do
    echo "{\"between\": [\"z$((n - 1))\", \"z$n\"], \"m3_per_hour\": 50},"
  done
  echo '], "settings": ['
  for n in $(seq "$settings"); do
    echo "{\"name\": \"s$n\", \"chlorine\": {\"target\": 2, \"band\": $n}, \"ph\": $ph},"
  done
  echo ']}'
} > large.jsonc

# The crowd strips the first zone of chlorine under every setting.
expect_exit 1 "$PROGRAM" compare large.jsonc
test "$(grep -c FAIL out)" = "$settings"

expect_exit 1 "$PROGRAM" show large.jsonc s1
grep -q 'z1  *chlorine low' out

expect_exit 0 "$PROGRAM" csv large.jsonc s1
test "$(wc -l < out)" -eq 2881

expect_exit 0 "$PROGRAM" csv large.jsonc s1 --trial week
test "$(wc -l < out)" -eq 11521

expect_exit 1 "$PROGRAM" show large.jsonc s1 --trial week
expect_text out 'to day 9 07:00'

# A week takes four times as long, so this keeps just the settings s1 and s2.
grep -Ev '"name": "s([3-9]|[0-9][0-9])"' large.jsonc > fewer.jsonc
expect_exit 1 "$PROGRAM" stress fewer.jsonc
test "$(grep -c 'FAIL  *0 of 2' out)" = 2
test "$(grep -c 'z1  *chlorine low' out)" = 4

# A boost for each minute of the day keeps the chlorine running for all of the week's run.
boosts=$(seq 0 1439 | awk '{
  to = $1 + 1
  printf "{\"from\": \"%d:%02d\", \"to\": \"%d:%02d\"},", $1 / 60, $1 % 60, to / 60, to % 60
}')
sed "s/\"name\": \"s1\",/& \"boosts\": [$boosts],/" fewer.jsonc > boosted.jsonc
expect_exit 0 "$PROGRAM" csv boosted.jsonc s1 --trial week
test "$(grep -c ',yes,chlorine,' out)" = 11519

expect_exit 1 "$PROGRAM" show boosted.jsonc s1 --trial week
grep -q '^Boosts: 00:00 to 00:01, .*, 23:59 to 00:00\.$' out
grep -q '^chlorine  *7679.33 L  *191h59m' out
grep -q '^Warning: the run starts partway through a boost.*(s1)\.$' out

# Every pair of zones may mix, but only once. Neighbours are linked already.
awk -v zones="$zones" '{ print } /"mixing": \[/ {
  for (a = 1; a <= zones; a++)
    for (b = a + 2; b <= zones; b++)
      printf "{\"between\": [\"z%d\", \"z%d\"], \"m3_per_hour\": 1},\n", b, a
}' fewer.jsonc > linked.jsonc
expect_exit 0 "$PROGRAM" csv linked.jsonc s1

sed 's/^\], "settings"/{"between": ["z1", "z100"], "m3_per_hour": 0}&/' linked.jsonc > twice.jsonc
expect_exit 2 "$PROGRAM" csv twice.jsonc s1
expect_text err 'mixing[4950]'
