% site lan: prefix
% peers others: [{site: text, lan: prefix, gateway: address}]
% for p in others
%   assert not lan.overlaps(p.lan), "the LANs overlap"
tunnel to-{{ p.site }} remote {{ p.gateway }} route {{ p.lan }}
% end
