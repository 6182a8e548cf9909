#!/bin/sh
# Tries each way of naming the files that $PROGRAM reads and writes. It runs in an empty folder.
set -eu

fail() {
  echo "$*"
  exit 1
}

printf 'people: Ana, Ben, Cai\n9:30 Ben, Cai\n9:00 Ana, Ben\n' > original
"$PROGRAM" original --from Ana > report
"$PROGRAM" original --from Ana -o - > film

cp original list
ln -s list symlink
ln list hardlink
mkdir folder
names="list ./list folder/../list $PWD/list symlink hardlink"

# However the list is handed over, it's never replaced, and a mere copy of it can be.
for name in $names; do
  for operand in "$name" - /dev/stdin; do
    for out in $names; do
      code=0
      "$PROGRAM" "$operand" --from Ana -o "$out" < "$name" > printed 2> err || code=$?
      cmp -s "$out" original || fail "$operand -o $out < $name replaced the list"
      [ "$code" = 2 ] && [ ! -s printed ] || fail "$operand -o $out < $name wasn't refused"
    done

    cp original copy
    "$PROGRAM" "$operand" --from Ana -o copy < "$name" > printed
    cmp copy film
    cmp printed report
  done
done

# A list that can't be looked at is one that can't be read, and not a film that can't be saved.
ln -s loop loop
code=0
"$PROGRAM" loop --from Ana -o copy 2> err || code=$?
[ "$code" = 2 ] || fail "an unreadable list gave exit code $code"

# Standard output holds the film or the report, and never both, whether it's a file or a pipe.
ln -s /dev/stdout shortcut
for out in - /dev/stdout /dev/fd/1 shortcut saved /dev/null; do
  case $out in
    saved | /dev/null) expected=report ;;
    *) expected=film ;;
  esac

  "$PROGRAM" list --from Ana -o "$out" > printed
  cmp -s printed "$expected" || fail "-o $out printed more or less than the $expected to a file"
  "$PROGRAM" list --from Ana -o "$out" | cmp -s - "$expected" \
    || fail "-o $out printed more or less than the $expected to a pipe"
done

"$PROGRAM" list --from Ana -o both > both
cmp both film
