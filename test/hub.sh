#!/bin/sh
# Runs the built program on a hub and its spokes, 20,000 sites in all.
set -eu

mkdir f
for n in $(seq 20000); do
  printf '%s\n' "hub = $n == 1" "share lan = 10.0.0.0/8.subnet(24, $n)" \
    "share gw = 100.64.0.0/10.address($n)" > "f/$n.site"
done

each_peer() { printf '%% peers o: [{%s}]\n%% for p in o\n{{ p.%s }}\n%% end\n' "$1" "$2"; }
each_peer 'site: text, gw: address' site > vpn.fw
each_peer 'lan: prefix, gw: address' gw > routes.fw
each_peer 'lan: prefix' lan > acl.fw
printf '%s\n' '% site hub: bool' hello '% if hub' '% include "vpn.fw"' '% include "routes.fw"' \
  '% include "acl.fw"' '% end' > main.fw

# This takes a few seconds, or minutes if each spoke pays for the hub's peers.
timeout 40 "$PROGRAM" check main.fw f/*.site --fleet f

"$PROGRAM" write main.fw f/1.site f/2.site --fleet f --out configs
echo hello | diff - configs/2.conf
seq 2 20000 | LC_ALL=C sort > spokes
{
  echo hello
  cat spokes
  awk '{ print "100.64." int($1 / 256) "." $1 % 256 }' spokes
  awk '{ print "10." int($1 / 256) "." $1 % 256 ".0/24" }' spokes
} | cmp - configs/1.conf
