% site lan: prefix
% param name: text
% param id: number
% let net = lan.subnet(24, id)
!
ip access-list extended {{ name }}
% if name == "guest"
 deny ip any {{ lan.first }} {{ lan.wildcard }}
% end
 permit ip {{ net.first }} {{ net.wildcard }} any
interface Vlan{{ id }}
 ip address {{ net.address(1) }} {{ net.netmask }}
 ip access-group {{ name }} in
