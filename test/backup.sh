#!/bin/sh
# Runs the backup recipe that README.md shows.
set -eu

awk '/^    flock air/ { found = 1 } found && !NF { exit } found' "$(dirname "$0")/../README.md" > recipe
test -s recipe
ln -s "$PROGRAM" mesh

change() { echo 'add 0 0 1' | "$PROGRAM" apply air; }
contents() { "$PROGRAM" status "$1" && "$PROGRAM" export "$1"; }

back_up() {
  sh recipe > /dev/null
  test "$(contents backup)" = "$(contents air)" || { echo "the backup is stale"; exit 1; }
}

"$PROGRAM" init air --base-level 5 --max-level 6 --total 16000
for round in 1 2 3; do
  change
  back_up
done

# With these on the PATH, the recipe's command number $STEP goes wrong in the way that $FAULT names.
mkdir faulty
cat > faulty/wrapper <<'END'
#!/bin/sh
PATH=${PATH#*:}
name=${0##*/}
if [ $name = mesh ]; then name=$PROGRAM; fi
echo >> steps
if [ $(wc -l < steps) = "$STEP" ]; then
  case $FAULT in
    error) exit 1 ;;
    kill) kill -9 0 ;;
    cut) ulimit -f 1; "$name" "$@"; kill -9 0 ;;  # It's killed with any copy half made.
  esac
fi
exec "$name" "$@"
END
chmod +x faulty/wrapper
for name in cp ln mkdir mv rm sync; do ln -s wrapper faulty/$name; done

# However it ends, there's a whole backup that's no older than before. If it succeeds, that's the latest.
back_up_with() {
  earlier=$(contents $(newest_backup))
  change
  : > steps
  ln -sf faulty/wrapper mesh
  if (FAULT=$1 STEP=$2 PATH=$PWD/faulty:$PATH setsid -w sh recipe; exit $?) > /dev/null 2>&1; then
    earlier=none
  fi

  ln -sf "$PROGRAM" mesh
  now=$(contents $(newest_backup))
  test "$now" = "$earlier" || test "$now" = "$(contents air)" ||
    { echo "the backup is stale or lost, after '$1' at step $2"; exit 1; }
}

newest_backup() { if [ -e backup ]; then echo backup; else echo backup.old; fi; }

# Each run has to cope with what the one before has left.
back_up_with nothing 0
step_count=$(wc -l < steps)
test $step_count -ge 1
for fault in error kill cut; do
  for first in $(seq $step_count); do
    for second in $(seq $step_count); do
      back_up_with $fault $first
      back_up_with $fault $second
      back_up
    done
  done
done

# It waits for a writer that has its turn, and copies what that commits.
mkfifo changes
"$PROGRAM" apply air < changes &
exec 3> changes
while flock -n air true; do :; done
(sleep 0.5; echo 'add 0 0 1' >&3) &
exec 3>&-
sh recipe > /dev/null
wait
test "$(contents backup)" = "$(contents air)"

# A mesh that's damaged or gone doesn't take the place of a good backup.
earlier=$(contents backup)
for harm in ': > air/mesh.pages' 'rm air/*' 'rmdir air'; do
  eval "$harm"
  if sh recipe > /dev/null 2>&1; then echo "it succeeded after $harm"; exit 1; fi
  test "$(contents backup)" = "$earlier"
done
test ! -e air
