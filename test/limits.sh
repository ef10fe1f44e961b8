#!/bin/sh
# Runs the built program up to each of a site's limits, and past it.
set -eu
. "$(dirname "$0")/helpers.sh"

# Exactly 10000000 turns are allowed, for each site.
printf '%s\n' '% site extra: [number]' '% for row in 1 to 1000' '% include "inner.fw"' '% end' \
  '% for item in extra' '% end' 'done' > turns.fw
printf '%s\n' '% for n in 1 to 9999' '% end' > inner.fw
echo 'extra = []' | tee a.site > b.site
echo 'extra = [1]' > c.site
expect_exit 0 check turns.fw a.site b.site
expect_exit 1 print turns.fw c.site
test ! -s out
diff - err <<'END'
fwx: site c: this loop passes the limit of 10000000 turns for a site
  at turns.fw:5: % for item in extra
END

# So are exactly 100000000 bytes, in lines of 1000.
printf '%s\n' '% site last: text' '% for n in 1 to 99999' "$(printf '%0999d' 0)" '% end' \
  '{{ last }}' > bytes.fw
printf 'last = "%0999d"\n' 0 | tee a.site > b.site
printf 'last = "%01000d"\n' 0 > c.site
expect_exit 1 write bytes.fw a.site c.site b.site --out full
test "$(wc -c < full/a.conf)" -eq 100000000
cmp full/a.conf full/b.conf
test ! -e full/c.conf
diff - err <<'END'
fwx: site c: this line passes the limit of 100000000 bytes for a site
  at bytes.fw:5: {{ last }}
fwx: 1 of 3 sites failed
END

expect_exit 0 print bytes.fw a.site
cmp out full/a.conf
rm -r out full

# A site that asks for a line for every address fails alone.
printf '%s\n' '% site lan: prefix' '% for n in 0 to lan.size - 1' \
  '% include "host.fw" with ip = lan.address(n)' '% end' > main.fw
printf '%s\n' '% param ip: address' 'permit ip host {{ ip }} any' > host.fw
echo 'lan = 0.0.0.0/0' > any.site
echo 'lan = 10.4.0.0/31' > oslo.site
expect_exit 1 write main.fw any.site oslo.site --out configs
grep -qx 'fwx: site any: this line passes the limit of 100000000 bytes for a site' err
grep -q '^  at host.fw:2: ' err
grep -q '^  included from main.fw:3: ' err
test ! -e configs/any.conf
printf 'permit ip host 10.4.0.%s any\n' 0 1 | diff - configs/oslo.conf
