#!/bin/sh
# Tries each command of the built program, $PROGRAM. It runs in an empty folder.
set -eu

"$PROGRAM" init m --base-level 5 --max-level 9 --total 1024000
"$PROGRAM" status m | grep -qx 'cells 1024'
test "$("$PROGRAM" export m | grep -c ',16,5,1000$')" = 1024

code=0
"$PROGRAM" export missing 2> err || code=$?
test "$code" = 1
grep -q "there's no mesh" err

# Output that can't be written is a file error, whichever command prints it.
echo end > zeros
for command in 'export m' 'status m' 'cell m 0 0' 'check m' 'adapt m --threshold 1' \
  'fit m zeros --threshold 1'; do
  code=0
  "$PROGRAM" $command > /dev/full 2> err || code=$?
  test "$code" = 4
  grep -q 'the disk is full' err
done

# A hard-linked copy stops all writing, until it's replaced as README.md says.
cp -al m linked
for command in 'apply m' 'adapt linked --threshold 1' 'fit m --threshold 1' \
  'init linked --base-level 0 --max-level 0'; do
  code=0
  "$PROGRAM" $command < /dev/null 2> err || code=$?
  test "$code" = 1
  grep -q 'hard link' err
done

cp -a linked copy
rm -r linked
for folder in m copy m copy; do echo 'add 0 0 1' | "$PROGRAM" apply $folder; done
for folder in m copy; do test "$("$PROGRAM" check $folder)" = ok; done

# The demo gives small cells at the wing's edge, and large ones far from it.
sh "$(dirname "$0")/../examples/wing.sh" "$PROGRAM" > /dev/null
test "$("$PROGRAM" check wing)" = ok
"$PROGRAM" cell wing 1000 10 | grep -q '^960,0,64,4,'
"$PROGRAM" cell wing 200 373 | grep -q '^[0-9]*,[0-9]*,[12],'
grep -q '</svg>' wing.svg

# It has settled.
"$PROGRAM" adapt wing --threshold 4000 | grep -qx 'commits 0'

# A tighter threshold near the wing keeps the wake's cells, as README.md shows, and settles too.
wake() { "$PROGRAM" export wing | awk -F, 'NR > 1 && $1 >= 576'; }
wake > kept
"$PROGRAM" adapt wing --threshold 500 --within 0,0,576,1024 | grep -q '^splits for the threshold [1-9]'
wake | cmp - kept
test "$("$PROGRAM" check wing)" = ok
"$PROGRAM" adapt wing --threshold 500 --within 0,0,576,1024 | grep -qx 'commits 0'

# An export that's stalled in a pipe keeps its commit, however many follow, and holds up none of them.
"$PROGRAM" export wing > before
"$PROGRAM" export wing | {
  read -r header
  "$PROGRAM" adapt wing --threshold 1000000 --batch 100 | grep -q '^merges [1-9]'
  echo "$header"
  cat
} | cmp - before

# Runs the demo with the command $1 replaced by the shell line $2. It has to be refused.
spoil_demo() {
  rm -r wing
  cat > wrapper <<END
#!/bin/sh
if [ "\$1" = $1 ]; then $2; else "\$PROGRAM" "\$@"; fi
END
  chmod +x wrapper
  code=0
  sh "$(dirname "$0")/../examples/wing.sh" ./wrapper 2> err || code=$?
  test "$code" = 1
}

# It changes no cell if its field is cut short, or if another writer commits after its init.
spoil_demo fit 'head -n 100 | "$PROGRAM" "$@"'
grep -q 'no `end` line' err
"$PROGRAM" status wing | grep -qx 'total 0'

spoil_demo init '"$PROGRAM" "$@"; echo add 0 0 1 | "$PROGRAM" apply wing'
grep -q 'at commit 2, not 1' err
"$PROGRAM" status wing | grep -qx 'total 1'
