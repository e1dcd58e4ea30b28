#!/bin/sh
# Runs large files through the built program, $PROGRAM, and checks the printed table against the
# file. It runs in an empty folder.
set -eu

# Checks that every entry is printed once with its own forecast and weight, that the final figures
# add up, and that each is at least 0 and its fractional figure rounded. A second run has to print
# the same. With `--limits`, which names the same file, each figure has to be within its own limits.
check() {
  "$PROGRAM" "$@" > out
  "$PROGRAM" "$@" | cmp - out
  awk -v file="$1" -v has_limits=$(($# > 1)) '
    function wrong(what) { print file ": " what; failed = 1; exit 1 }
    # A percentage is rounded down, or up if `extra` is 99. It and the forecast have to be whole.
    function units(cell, of, extra) { return cell ~ /%$/ ? int((cell * of + extra) / 100) : cell }
    FNR == 1 { next }
    FNR == NR {
      split($0, cells, ","); name = cells[1]
      parent[name] = cells[2]; forecast[name] = cells[3]; weight[name] = cells[4]
      low[name] = units(cells[5], cells[3], 99); high[name] = units(cells[6], cells[3], 0)
      next
    }
    has_limits {
      name = $(NF - 7)
      if ($(NF - 2) != low[name] || $(NF - 1) != high[name]) wrong(name " has other limits")
      if ($(NF - 4) < low[name] || $(NF - 3) < low[name]) wrong(name " is below its min")
      if ($(NF - 4) > high[name] || $(NF - 3) > high[name]) wrong(name " is above its max")
      sub(/ +[^ ]+ +[^ ]+ +[^ ]+$/, "")
    }
    {
      name = $(NF - 4); fractional = $(NF - 1)
      if (name in final) wrong(name " is repeated")
      final[name] = $NF
      if ($(NF - 3) != weight[name] || $(NF - 2) != forecast[name]) wrong(name " has other numbers")
      if (fractional < 0 || $NF < 0) wrong(name " is negative")
      if ($NF - fractional >= 1 || fractional - $NF >= 1) wrong(name " is not rounded up or down")
      if (parent[name] != "") children[parent[name]] += $NF
    }
    END {
      if (failed) exit 1
      for (name in parent) if (!(name in final)) wrong(name " is missing")
      for (name in children) if (children[name] != final[name]) wrong(name " does not add up")
    }
  ' "$1" out
}

# 100,000 stores in 1,000 regions. The regions expect much less, so many stores hit zero.
awk 'BEGIN {
  print "name,parent,forecast,weight"
  print "company,,20000000,0.5"
  for (i = 0; i < 1000; i++) printf "r%d,company,%d,%.15g\n", i, i * 37 % 40000, 1 / (1 + i % 13)
  for (i = 0; i < 100000; i++)
    printf "s%d,r%d,%.2f,%.15g\n", i, i % 1000, i * 7919 % 99991 / 100, 1 / (1 + i % 9973)
}' > wide.csv
check wide.csv
grep -q ' 0\.0000  *0$' out

# The same, with every entry listed before its parent.
awk 'NR == 1 { print } { rows[NR] = $0 } END { for (i = NR; i > 1; i--) print rows[i] }' wide.csv \
  > reversed.csv
check reversed.csv

# 50,000 levels, with a store at each.
awk 'BEGIN {
  print "name,parent,forecast,weight"
  print "r0,,1000,1"
  for (i = 1; i < 50000; i++)
    printf "r%d,r%d,%d,%d\ns%d,r%d,%d,1\n", i, i - 1, 50000 - i, 1 + i % 7, i, i - 1, i % 5
}' > deep.csv
check deep.csv

# A negative company above 100,000 levels of zeros. Its push fades to less than the solver's
# precision, which once took a round for every few levels.
awk 'BEGIN {
  print "name,parent,forecast,weight"
  print "r0,,-1000,1"
  for (i = 1; i < 100000; i++) printf "r%d,r%d,0,1\ns%d,r%d,0,1\n", i, i - 1, i, i - 1
}' > fading.csv
check fading.csv

# 100,000 stores on the tenth level, with limits on every entry. A parent's limits are either close
# together or far apart, which leaves it the most bends to pass on.
awk 'BEGIN {
  print "name,parent,forecast,weight,min,max"
  count = split("1 4 13 46 167 600 2150 7740 27800 100000", sizes)
  for (level = count; level >= 1; level--) for (i = 0; i < sizes[level]; i++) {
    name = "n" level "." i
    parent = level == 1 ? "" : "n" (level - 1) "." (i % sizes[level - 1])
    kept = level == count ? i * 7919 % 997 : sums[name]
    sums[parent] += kept
    room = i % 3 == 1 ? i % 11 : kept
    printf "%s,%s,%.2f,%.15g,%d,%d\n", name, parent, kept * (0.6 + i * 37 % 89 / 100),
      1 / (1 + i % 9973), (kept > room ? kept - room : 0), kept + room
  }
}' > limited.csv
check limited.csv --limits limited.csv
for met in min max fixed -; do grep -q "[0-9]  *$met\$" out; done

# 100,000 stores that may each move 10%, in regions that pull them both ways.
awk 'BEGIN {
  print "name,parent,forecast,weight,min,max"
  for (i = 0; i < 100000; i++) {
    forecast = i * 7919 % 997
    sums[i % 1000] += forecast; total += forecast
    printf "s%d,r%d,%d,%d,90%%,110%%\n", i, i % 1000, forecast, 1 + i % 7
  }
  for (i = 0; i < 1000; i++) printf "r%d,company,%d,1,0,120%%\n", i, sums[i] * (0.8 + i % 41 / 100)
  printf "company,,%d,1,100%%,100%%\n", total
}' > percent.csv
check percent.csv --limits percent.csv
for met in min max fixed -; do grep -q "[0-9]  *$met\$" out; done
