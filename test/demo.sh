#!/bin/sh
# Plays the batches in demo/ with the built program, $PROGRAM, over real HTTP.
set -eu
demo=$(dirname "$0")/../demo

timeout 60 python3 -B "$demo/offices.py" "$PORT" > heard &
offices=$!
trap 'kill $offices' EXIT
sed "s/8471/$PORT/" "$demo/offices.json" > offices.json
mkdir -p data/inbox

distributor() { "$PROGRAM" --config offices.json --data data "$@"; }

# It exits with 3 while the offices are still starting.
catch_up() {
  for _ in $(seq 50); do
    code=0
    distributor run --once || code=$?
    [ $code = 3 ] || return $code
    sleep 0.2
  done
  return 1
}

for batch in 1-households 2-move 3-retraction; do
  rm -rf backup
  cp -R data backup
  cp "$demo/$batch.json" data/inbox/
  catch_up
done
cp "$demo/4-late-report.json" data/inbox/
catch_up

# What the tax office hears depends on when this runs.
grep -v '^tax' heard | sort -s -t: -k1,1 > actual
diff - actual <<END
school-neustadt-nord: arrival of h1 name=Mustermann, street=Am Wall 8, children=2
school-neustadt-nord: correcting departure of h1
waste-altdorf: arrival of h1 street=Lindenweg 3, members=4
waste-altdorf:   2025-01-01 through today street=Lindenweg 3, members=4
waste-altdorf:   bill again from 2025-01-01
waste-altdorf: departure of h1
waste-altdorf:   replaces street=Lindenweg 3, members=4
waste-altdorf:   2025-01-01 through 2025-12-31 street=Lindenweg 3, members=4
waste-altdorf:   bill again from 2026-01-01
waste-altdorf: correcting arrival of h1 street=Lindenweg 3, members=4
waste-altdorf:   2025-01-01 through today street=Lindenweg 3, members=4
waste-altdorf:   bill again from 2026-01-01
waste-altdorf: history of h1 street=Lindenweg 3, members=4
waste-altdorf:   2025-01-01 through 2025-05-31 street=Lindenweg 3, members=4
waste-altdorf:   2025-06-01 through 2025-08-31 street=Lindenweg 3, members=5
waste-altdorf:   2025-09-01 through today street=Lindenweg 3, members=4
waste-altdorf:   bill again from 2025-06-01
END

# None of these can be read as a batch, and none may stop or hang the worker.
mkfifo data/inbox/pipe.json
ln -s ../../offices.json data/inbox/outside.json
ln -s nowhere data/inbox/dangling.json
ln -s loop.json data/inbox/loop.json
: > "data/inbox/$(printf 'empty\377.json')"
timeout 20 "$PROGRAM" --config offices.json --data data run --once
distributor status > status
grep -qx 'inbox: 0 waiting, 5 refused' status
grep -qx 'registry: 1 household, 1 change held for later' status

# The backup is from before the retraction. It would send the same notices, but with other stamps.
rm -rf data
mv backup data
cp "$demo/3-retraction.json" data/inbox/
code=0
distributor run --once || code=$?
[ $code = 3 ]
distributor status | grep -q '^waste-altdorf: .*, out of step$'
