% site hostname: text
% site lan: prefix
% let guest = lan.subnet(24, 2)
hostname {{ hostname }}
ip address {{ guest.address(1) }} {{ guest.netmask }}
% for port in [80, 443]
permit tcp {{ guest }} any eq {{ port }}
% end
