% site hostname: text
% site dns: [address]
hostname {{ hostname }}
ip name-server {{ dns.join(" ") }}
% include "vlans.fw"
