#!/bin/sh
# Runs the built program on many sites, a large configuration and the deepest nesting.
set -eu

printf '%% site lan: prefix\n%% for n in 0 to lan.size - 1\n' > main.fw
printf '%% include "host.fw" with ip = lan.address(n)\n%% end\n' >> main.fw
printf '%% param ip: address\nallow {{ ip }}\n' > host.fw

# A line for each of a million addresses.
echo 'lan = 10.16.0.0/12' > huge.site
"$PROGRAM" print main.fw huge.site > out
test "$(wc -l < out)" -eq 1048576
test "$(tail -n 1 out)" = 'allow 10.31.255.255'

# A plan of 20,000 networks that fills its LAN, and then one too many.
{
  printf 'lan = 10.0.0.0/8\nn0 = lan.subnet(24, 45536)\n'
  seq 19999 | awk '{ print "n" $1 " = n" $1 - 1 ".next(24)" }'
} > plan.site
printf '%% site n19999: prefix\n{{ n19999 }}\n' > plan.fw
test "$("$PROGRAM" print plan.fw plan.site)" = 10.255.255.0/24
echo 'extra = n19999.next(32)' >> plan.site
if "$PROGRAM" print plan.fw plan.site > out 2> err; then exit 1; fi
grep -q 'the next /32 after 10.255.255.0/24 is outside 10.0.0.0/8' err

# 250 sites, each of which gets its own addresses.
mkdir sites
for n in $(seq 250); do echo "lan = 10.0.$n.0/24" > "sites/$n.site"; done
"$PROGRAM" write main.fw sites/*.site --out configs
for n in $(seq 250); do test "$(grep -c "^allow 10\.0\.$n\." "configs/$n.conf")" -eq 256; done

# An include for each of 30,000 hosts, which declares the whole list of them.
declaration='% site hosts: [{name: text, ports: [number]}]'
printf '%s\n' "$declaration" '% for n, host in hosts' '% include "rule.fw" with n = n' '% end' > rules.fw
printf '%s\n' "$declaration" '% param n: number' '{{ hosts[n].name }} of {{ hosts.size }}' > rule.fw
{ echo 'hosts = ['; seq -f '{name = "h%g", ports = [80, 443]},' 30000; echo ']'; } > hosts.site
timeout 30 "$PROGRAM" print rules.fw hosts.site > out
test "$(tail -n 1 out)" = 'h30000 of 30000'

# The deepest includes, around the deepest expression, still fit on the stack.
for n in $(seq 999); do echo "% include \"$((n + 1)).fw\"" > "$n.fw"; done
echo "{{ $(printf '[%.0s' $(seq 990))10.0.0.0/30.address(4)$(printf ']%.0s' $(seq 990)) }}" > 1000.fw
if "$PROGRAM" print 1.fw huge.site > out 2> err; then exit 1; fi
grep -q 'address 4 is outside 10.0.0.0/30' err
test "$(grep -c 'included from' err)" -eq 999

# One level more is refused.
echo '% include "1.fw"' > 0.fw
if "$PROGRAM" print 0.fw huge.site > out 2> err; then exit 1; fi
grep -q 'nested more than 1000 levels deep' err
