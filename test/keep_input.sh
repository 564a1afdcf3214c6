#!/bin/sh
# However a pattern reaches pack, its file is never replaced, and any other file can be.
printf '# a kite\nM 0 0 1/2 1\nV 0 0 1 1\n' > original
status=0

# attempt COMMAND OUT CODE: runs the command with fresh files, and expects that exit code.
attempt() {
  rm -f design hard_link link
  cp original design && ln design hard_link && ln -s design link
  tr MV VM < original > other
  OUT=$2 sh -c "$1" 2> message
  code=$?
  if [ "$code" != "$3" ] || ! cmp -s design original || ! cmp -s hard_link original; then
    echo "$1, to $2: exited with $code: $(cat message)"
    status=1
  fi
}

while read -r command; do
  for out in design ./design link hard_link; do attempt "$command" "$out" 2; done
  attempt "$command" other 0
done <<'END'
"$PROGRAM" pack design -o "$OUT"
"$PROGRAM" pack link -o "$OUT"
"$PROGRAM" pack - -o "$OUT" < design
"$PROGRAM" pack - -o "$OUT" <> design
"$PROGRAM" pack /dev/stdin -o "$OUT" < design
cat design | "$PROGRAM" pack - -o "$OUT"
cat design | "$PROGRAM" pack /dev/stdin -o "$OUT"
END

# A copy isn't the pattern's own file, and an empty file has nothing to lose, or to pack.
attempt 'cp design copy && "$PROGRAM" pack design -o "$OUT"' copy 0
attempt ': > empty && "$PROGRAM" pack - -o "$OUT" < design' empty 0
attempt ': > empty && "$PROGRAM" pack empty -o "$OUT"' empty 1
exit $status
