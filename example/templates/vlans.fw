% site lan: prefix
% site vlans: [{id: number, name: text}]
% # Each VLAN gets the /24 that has its number.
% for vlan in vlans
%   include "vlan.fw" with name = vlan.name, id = vlan.id
% end
