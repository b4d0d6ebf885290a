# Functions that print large plans, for the scripts here and for timing.

# Prints train $1 of $2. They range from short and fast to long and slow.
train() {
  echo "train t$1 $((60 + 135 * $1 / ($2 - 1)))cm speed $((50 - 30 * $1 / ($2 - 1)))cm/s" \
    "accel 5cm/s2 brake 8cm/s2 ${3:-}"
}

# Prints a stretch of single line, and passing loop $1, which ends at joint $2.
line_and_loop() {
  echo "track line$1 3m j$1 k$1"
  echo "switch west$1 20cm k$1 a$1 b$1 throw 3s"
  echo "siding main$1 250cm a$1 c$1"
  echo "siding loop$1 $((120 + $1 % 2 * 130))cm b$1 d$1"
  echo "switch east$1 20cm $2 c$1 d$1 throw 3s"
}

# A circle of single track with $1 passing loops, and $2 trains, half of them going each way.
circle() {
  for n in $(seq 0 $(($1 - 1))); do line_and_loop "$n" "j$(((n + 1) % $1))"; done
  for n in $(seq 0 $(($2 - 1))); do
    if [ $((n % 2)) = 0 ]; then train "$n" "$2" "toward a$n"; else train "$n" "$2" "toward c$n"; fi
    echo "stop main$n 30s"
    echo "stop main$(((n + $1 / 2) % $1)) 20s"
  done
}

# Prints a fiddle yard of 8 roads, called $1, which begins at joint $2.
yard() {
  toe=$2
  for n in $(seq 0 6); do
    if [ "$n" = 6 ]; then branch=$1r7; else branch=$1t$((n + 1)); fi
    echo "switch $1_points$n 20cm $toe $1r$n $branch throw 3s"
    toe=$branch
  done

  for n in $(seq 0 7); do echo "siding $1_road$n 250cm - $1r$n"; done
}

# Lists the roads of yard $1, beginning with road $2.
roads() {
  for road in $(seq "$2" $(($2 + 7))); do echo "$1_road$((road % 8))"; done | paste -sd, -
}

# A single line with 12 passing loops between two fiddle yards, and 16 trains.
single_line() {
  yard w j0
  yard e k12
  for n in $(seq 0 11); do line_and_loop "$n" "j$((n + 1))"; done
  echo "track line12 3m j12 k12"
  for n in $(seq 0 15); do
    if [ $((n % 2)) = 0 ]; then home=w away=e; else home=e away=w; fi
    train "$n" 16
    echo "stop $(roads $home $((n / 2))) 30s reverse"
    echo "stop $(roads $away $((n / 2))) 20s reverse"
  done
}

# Prints a one-way oval called $1, with $2 blocks and a platform beside every fourth.
oval_track() {
  t=$1
  for n in $(seq 0 $(($2 - 1))); do
    from=${t}j$n to=${t}j$(((n + 1) % $2))
    if [ $((n % 4)) != 0 ]; then
      echo "siding ${t}_block$n 250cm $from $to oneway"
      continue
    fi

    echo "switch ${t}_in$n 20cm $from ${t}a$n ${t}b$n throw 3s"
    echo "siding ${t}_block$n 250cm ${t}a$n ${t}c$n oneway"
    echo "siding ${t}_platform$n 250cm ${t}b$n ${t}d$n oneway"
    echo "switch ${t}_out$n 20cm $to ${t}c$n ${t}d$n throw 3s"
  done
}

# A double-track oval with 24 blocks on each track, and 22 trains.
oval() {
  oval_track u 24
  oval_track d 24
  for n in $(seq 0 21); do
    if [ $((n % 2)) = 0 ]; then t=u; else t=d; fi
    platform=$((n / 2 % 6 * 4))
    train "$n" 22
    if [ "$n" -ge 12 ]; then echo "via ${t}_block$(((platform + 22) % 24))"; fi
    echo "stop ${t}_platform$platform 30s"
    echo "stop ${t}_platform$(((platform + 12) % 24)) 20s"
  done
}

# A one-way oval of $1 blocks, with $2 trains that call at its platforms.
crowded_oval() {
  oval_track u "$1"
  for n in $(seq 0 $(($2 - 1))); do
    train "$n" "$2"
    echo "via u_block$((n * 7 % $1))"
    echo "stop u_platform$((n * 5 % ($1 / 4) * 4)) 30s"
    if [ $((n % 3)) = 0 ]; then echo "stop u_platform$((n % 4 * 4)) 20s"; fi
  done
}

# Copies a plan, and gives all of its switches the limit $1.
limit_switches() {
  awk -v limit="$1" '
    { print }
    $1 == "switch" { names = names comma $2; comma = "," }
    END { print "limit", names, limit }'
}

# Copies a plan, and gives all of its sidings a mark at $1.
mark_sidings() {
  awk -v distance="$1" '
    { print }
    $1 == "siding" { print "mark", $2, distance }'
}

# A tangle of track with 4 trains, on which nearly every search fails, and the tours are very long.
tangle() {
  cat <<'END'
siding s0 2950mm j10 j20
siding s1 500mm j14 j10
siding s2 2370mm j2 j4
siding s3 3360mm j12 j18
siding s4 1450mm j2 j8
siding s5 1110mm j6 j3
siding s6 1120mm j12 j16
switch p0 216mm j5 j9 j17 throw 20s
switch p1 128mm j4 j3 j18 throw 1s
switch p2 158mm j9 j7 j16 throw 20s
switch p3 68mm j0 j19 j20 throw 20s
switch p4 253mm j15 j5 j1 throw 20s
switch p5 250mm j14 j11 j7 throw 20s
switch p6 48mm j17 j1 j6 throw 0s
switch p7 257mm j13 j0 j11 throw 20s
track l0 2160mm j19 j8 oneway
track l1 2665mm j13 j15
train t0 403mm speed 37cm/s accel 313cm/s2 brake 1cm/s2
via s3,s2
stop s2,s0 100s reverse
via s5
train t1 885mm speed 532cm/s accel 400cm/s2 brake 809cm/s2 toward j2
stop s4,s5 10s reverse
via s2
train t2 60mm speed 26cm/s accel 5cm/s2 brake 5cm/s2 toward j6
via s5,s3
stop s1 100s reverse
train t3 187mm speed 800cm/s accel 414cm/s2 brake 5cm/s2
stop s2,s5 100s reverse
via s4
stop s3 0s reverse
END
}

# A tramway, whose tram lays over for 8 hours. It runs along $1, or else a street of its own.
tramway() {
  cat <<END
siding market 60cm - x1
${1:-track street 2m x1 x2}
siding pier 60cm x2 -
train tram 20cm speed 12cm/s accel 6cm/s2 brake 10cm/s2
stop market 15s reverse
stop pier 8h reverse
END
}
