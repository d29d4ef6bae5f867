#!/bin/sh
# Builds the library for C, and tests it through its callers. It runs in the package's folder.
set -eu

stet build --lib c aircheck.stet -o dist/c
compile() {
  cc -O2 -Wall -Wextra -Werror -iquote dist/c "hosts/c/$1.c" dist/c/libaircheck.a -pthread -lm -o "dist/$1"
}

compile monitor
stet build sim/demo.stet -o dist/make-demo
dist/make-demo
received=12000:dist/demo/received.raw
english=48000:dist/demo/english.raw
french=44100:dist/demo/french.raw

cat > dist/expected.txt <<END
   0.00    1.00  too noisy to judge
   1.00   26.80  matching, delay 1400 ms
  26.80   38.60  too noisy to judge
  38.60   51.60  matching, delay 1400 ms
  51.60   61.40  silent
  61.40   81.40  carrying feed 1, delay 1400 ms
  81.40  106.60  matching, delay 1400 ms
 106.60  120.90  matching, delay 900 ms
END
dist/monitor $received $english $french > dist/actual.txt
diff dist/expected.txt dist/actual.txt

# The demo has no short lapse, so a second of its program is then muted.
dist/monitor -l 3000 $received $english $french > dist/actual.txt
diff dist/expected.txt dist/actual.txt

cp dist/demo/received.raw dist/dropout.raw
dd if=/dev/zero of=dist/dropout.raw bs=24000 seek=45 count=1 conv=notrunc 2> /dev/null
dist/monitor -l 0 12000:dist/dropout.raw $english $french > dist/actual.txt
grep -q '^  45\... .* too noisy' dist/actual.txt
dist/monitor -l 5000 12000:dist/dropout.raw $english $french > dist/actual.txt
diff dist/expected.txt dist/actual.txt

dist/monitor -e 1 -g 1000 -s 2000 $received $french $english > dist/actual.txt
sed 's/feed 1/feed 0/' dist/expected.txt | diff - dist/actual.txt

cat > dist/expected.txt <<END
   0.00    1.00  too noisy to judge, expected feed 0
   1.00   26.80  matching, delay 1400 ms, expected feed 0
  26.80   38.60  too noisy to judge, expected feed 0
  38.60   51.60  matching, delay 1400 ms, expected feed 0
  51.60   60.00  silent, expected feed 0
  60.00   61.40  silent, expected feed 1
  61.40   80.00  matching, delay 1400 ms, expected feed 1
  80.00   81.40  too noisy to judge, expected feed 0
  81.40  100.00  matching, delay 1400 ms, expected feed 0
 100.00  105.00  off air, expected nothing
 105.00  106.60  carrying feed 0, delay 1400 ms, expected nothing
 106.60  120.90  carrying feed 0, delay 900 ms, expected nothing
END
dist/monitor -c 60:1 -c 80:0 -c 100:off $received $english $french > dist/actual.txt
diff dist/expected.txt dist/actual.txt

# Takes the exit code, a part of the message, and the monitor's arguments.
expect_refusal() {
  expected=$1 message=$2 code=0
  shift 2
  dist/monitor "$@" 2> dist/error.txt || code=$?
  test "$code" = "$expected"
  grep -q "$message" dist/error.txt
}

printf odd > dist/odd.raw
expect_refusal 2 usage $received
expect_refusal 2 usage dist/demo/received.raw $english
expect_refusal 1 "no such feed" -e 1 $received $english
for change in 60 60: :1 60:on nan:1 1e30:1; do expect_refusal 2 usage -c $change $received $english; done
expect_refusal 1 "no such feed" -c 60:1 $received $english
expect_refusal 1 "too late" -c -1:off $received $english
for lapse in -1 5001; do expect_refusal 1 "longest lapse" -l $lapse $received $english; done
expect_refusal 2 usage -l 3s $received $english
expect_refusal 1 "a rate isn't" 4000:dist/demo/received.raw $english
expect_refusal 1 "absent.raw" 8000:dist/absent.raw $english
expect_refusal 1 "middle of a sample" 8000:dist/odd.raw $english

compile endurance
dist/endurance
