#!/bin/sh
# However a pattern reaches pack, no text is ever replaced, and a packed file can be.
printf '# a kite\nM 0 0 1/2 1\nV 0 0 1 1\n' > original
status=0

# attempt COMMAND OUT CODE: runs the command with fresh files, and expects that exit code.
attempt() {
  rm -f design hard_link link
  cp original design && ln design hard_link && ln -s design link
  tr MV VM < original > other
  printf 'CF1 damaged' > packed
  OUT=$2 sh -c "$1" 2> message
  code=$?
  if [ "$code" != "$3" ] || ! cmp -s design original || ! cmp -s hard_link original; then
    echo "$1, to $2: exited with $code: $(cat message)"
    status=1
  fi
}

while read -r command; do
  for out in design ./design link hard_link other; do attempt "$command" "$out" 2; done
  for out in packed /dev/null; do attempt "$command" "$out" 0; done
done <<'END'
"$PROGRAM" pack design -o "$OUT"
"$PROGRAM" pack link -o "$OUT"
"$PROGRAM" pack - -o "$OUT" < design
"$PROGRAM" pack - -o "$OUT" <> design
"$PROGRAM" pack /dev/stdin -o "$OUT" < design
cat design | "$PROGRAM" pack - -o "$OUT"
cat design | "$PROGRAM" pack /dev/stdin -o "$OUT"
sort -r design | "$PROGRAM" pack - -o "$OUT"
END

# A copy is text too, but an empty file has nothing to lose, or to pack.
attempt 'cp design copy && "$PROGRAM" pack design -o "$OUT"' copy 2
attempt ': > empty && "$PROGRAM" pack - -o "$OUT" < design' empty 0
attempt ': > empty && "$PROGRAM" pack empty -o "$OUT"' empty 1

# Pipes are written. Standard output that's redirected to a file counts as that file.
"$PROGRAM" pack design -o expected 2> message && mkfifo pipe
attempt '"$PROGRAM" pack design -o "$OUT" | cmp - expected' /dev/stdout 0
attempt 'timeout 10 "$PROGRAM" pack design -o "$OUT" & timeout 10 cmp "$OUT" expected' pipe 0
attempt '"$PROGRAM" pack design -o "$OUT" > packed && cmp packed expected' /dev/stdout 0
attempt '"$PROGRAM" pack - -o "$OUT" < original 1<> design' /dev/stdout 2
attempt '"$PROGRAM" pack original -o "$OUT" >> design' /dev/stdout 2

# A pipe has no text to lose, but it isn't written if it's also the pattern.
attempt 'timeout 10 cp design "$OUT" & timeout 10 "$PROGRAM" pack "$OUT" -o "$OUT"' pipe 2
exit $status
